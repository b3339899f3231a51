// Builds photo files for tests, byte by byte.

import codec

pub fn hex(digits: Str) -> List<u8> {
  codec.from_hex(digits.replace(" ", "").replace("\n", "")) else panic("that's hex")
}

// Big-endian Exif data, with a Make, a DateTime of 2030 that isn't the capture time, and then
// these two fields. The date takes 19 characters and the subsecond 3.
pub fn big_endian_exif(date_time: Str = "2027:01:07 09:15:02", subsecond: Str = "25 ") -> List<u8> {
  concat([
    hex("4d4d 002a 00000008"),
    hex("0003 010f 0002 00000004 41434d00 0132 0002 00000014 00000064"),
    hex("8769 0004 00000001 00000032 00000000"),
    hex("0002 9003 0002 00000014 00000050 9291 0002 00000004"),
    "{subsecond}\0",
    hex("00000000"),
    "{date_time}\0",
    "2030:01:01 00:00:00\0",
  ])
}

pub fn jpeg_segment(marker: u8, contents: [u8]) -> List<u8> {
  var segment: List<u8> = [0xff, marker]
  segment.put_be16(u16(contents.size + 2))
  segment + contents
}
