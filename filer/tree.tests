import file_details
import system { FakeDisk }
import time

with Fs, Disk, FileInfo, FileControl = FakeDisk.new()

const look = Look { scene: "12/13", character: "Anna", name: ".." }
const at = time.parse("2027-01-07T09:14:33Z") else panic("that's a time")

// The SHA-256 of "abc" begins with ba7816bf8f01.
expect copy_name("A/DCIM/IMG_0002.JPG", "abc").text == "A_IMG_0002_ba7816bf8f01.JPG"
expect copy_name("A/v1.0/scan", "abc").text == "A_scan_ba7816bf8f01"
expect copy_name(`A/..\a:b.c.jpg`, "abc").text == "A_.._a_b.c_ba7816bf8f01.jpg"

test "the longest names leave room for the fingerprint" {
  long = "é".repeat(127)
  name = copy_name("{long}/{each("{long[8..]}.JPG", "x.{long[2..]}")}", "abc")
  for text in [name.text, timed_name(at, name).text] {
    expect text.size <= 255 and text.contains("_ba7816bf8f01.")
  }
}

test "a name is only cut further if it wouldn't fit after its time" {
  stem = "x".repeat(each(1, 179, 180, 181, 198, 199))
  name = copy_name("A/{stem}.{"y".repeat(each(3, 21, 22, 40))}", "abc")
  expect timed_name(at, name).text == "2027-01-07_09-14-33_{name.text}".first_bytes(255)
}

// A later call finds a copy by its name, so cutting it anywhere else would file its photo again.
expect copy_name("A/{"x".repeat(199)}.{"y".repeat(41)}", "abc").text
  == "A_{"x".repeat(198)}_ba7816bf8f01.{"y".repeat(40)}"

test "any copy is known by its path" (camera: Text, file: Text, contents: [u8]) {
  name = copy_name("{camera}/{file}", contents)
  expect is_own_file(copy_path(look, name)) and is_own_file(copy_path(look, timed_name(at, name)))
}

test "an original isn't taken for a copy" {
  expect not is_own_file(
    each(
      "IMG_202701070930.JPG",
      "A/DCIM/100/IMG_0002.JPG",
      "A/DCIM/100/IMG_20270107093000.JPG",
      "A/DCIM/100/IMG_anna-dry-001.JPG",
      "A/DCIM/A_ba7816bf8f01.d/scan",
      "A/{lock_file}",
    )
  )
}

test "a copy is saved in its look's folder" {
  path = save_copy(grants.writable("tree"), look, Name("a.jpg"), "abc")
  expect path == "12_13/Anna/_./a.jpg"
  expect Fs.files.keys() == ["tree/{path}"] and Fs.files["tree/{path}"] == "abc"
}

test "a copy that someone has marked up isn't replaced" {
  Fs.write_file("tree/12_13/Anna/_./a.jpg", "abc, with notes")
  path = "12_13/Anna/_./a.jpg"
  expect save_copy(grants.writable("tree"), look, Name("a.jpg"), "abc") fails Reason.path_taken(
    path
  )
  expect Fs.files["tree/{path}"] == "abc, with notes"
}

test "a file that's already there counts as the copy only if every byte is the same" {
  found = each("", "ab", "abc", "abd", "xbc", "abcd")
  Fs.write_file("tree/12_13/Anna/_./a.jpg", found)
  saved = some(save_copy(grants.writable("tree"), look, Name("a.jpg"), "abc")) catch Reason(_) {
    none
  }

  expect (saved is not none) == (found == "abc")
}

test "a full disk is a failure, and leaves no part of a copy" {
  Fs.free_bytes = 2
  expect save_copy(grants.writable("tree"), look, Name("a.jpg"), "abc") fails io.Error {
    reason: :full,
    ..,
  }

  expect Fs.files.is_empty()
}

test "a folder that can't be written to is a failure" {
  io.make_folders("tree/12_13/Anna/_.")
  file_details.chmod("tree/12_13/Anna/_.", 0o555)
  expect save_copy(grants.writable("tree"), look, Name("a.jpg"), "abc") fails io.Error {
    reason: :denied,
    ..,
  }
}
