import time

const at = time.parse("2027-01-07T09:14:33Z") else panic("that's a time")

// The SHA-256 of "abc" begins with ba7816bf8f01.
expect copy_name("A/DCIM/IMG_0002.JPG", "abc").text == "A_IMG_0002_ba7816bf8f01.JPG"
expect copy_name("A/v1.0/scan", "abc").text == "A_scan_ba7816bf8f01"
expect copy_name(`A/..\a:b.c.jpg`, "abc").text == "A_.._a_b.c_ba7816bf8f01.jpg"

test "the longest names leave room for the fingerprint" {
  long = "é".repeat(127)
  name = copy_name("{long}/{each("{long[8..]}.JPG", "x.{long[2..]}")}", "abc")
  for text in [name.text, timed_name(at, name).text] {
    expect text.size <= 255 and text.contains("_ba7816bf8f01.")
  }
}

test "a name is only cut further if it wouldn't fit after its time" {
  stem = "x".repeat(each(1, 179, 180, 181, 198, 199))
  name = copy_name("A/{stem}.{"y".repeat(each(3, 21, 22, 40))}", "abc")
  expect timed_name(at, name).text == "2027-01-07_09-14-33_{name.text}".first_bytes(255)
}

// A later call finds a copy by its name, so cutting it anywhere else would file its photo again.
expect copy_name("A/{"x".repeat(199)}.{"y".repeat(41)}", "abc").text
  == "A_{"x".repeat(198)}_ba7816bf8f01.{"y".repeat(40)}"
