import time
import ./samples { big_endian_exif, hex, jpeg_segment }

const taken = time.parse("2027-01-07T09:15:02.250Z")

fn exif_segment() -> List<u8> { jpeg_segment(0xe1, concat(["Exif\0\0", big_endian_exif()])) }

test "a JPEG's Exif data is found after other segments and padding" {
  file = concat([
    hex("ffd8"),
    jpeg_segment(0xe0, "JFIF\0"),
    jpeg_segment(0xe1, "http://ns.adobe.com/xap/1.0/\0"),
    hex("ffff"),
    exif_segment(),
    hex("ffd9"),
  ])
  expect capture_time(file) == taken
}

test "what follows the start of a JPEG's picture isn't taken for Exif data" {
  expect capture_time(concat([hex("ffd8"), jpeg_segment(0xda, ""), exif_segment()])) is none
}

expect capture_time("") is none
expect capture_time("call sheet") is none
expect capture_time(hex("ffd8 ffe0 0000 ffe0 0000")) is none
expect capture_time(hex("ffd8 ffe1 ffff 00")) is none
