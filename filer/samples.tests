// Builds photo files for tests, byte by byte.

import codec

pub fn hex(digits: Str) -> List<u8> {
  codec.from_hex(digits.replace(" ", "").replace("\n", "")) else panic("that's hex")
}

// Big-endian Exif data, with a Make, a DateTime of 2030 that isn't the capture time, and then
// these two fields. The date takes 19 characters and the subsecond 3.
pub fn big_endian_exif(date_time: Str = "2027:01:07 09:15:02", subsecond: Str = "25 ") -> List<u8> {
  concat([
    hex("4d4d 002a 00000008"),
    hex("0003 010f 0002 00000004 41434d00 0132 0002 00000014 00000064"),
    hex("8769 0004 00000001 00000032 00000000"),
    hex("0002 9003 0002 00000014 00000050 9291 0002 00000004"),
    "{subsecond}\0",
    hex("00000000"),
    "{date_time}\0",
    "2030:01:01 00:00:00\0",
  ])
}

pub fn jpeg_segment(marker: u8, contents: [u8]) -> List<u8> {
  var segment: List<u8> = [0xff, marker]
  segment.put_be16(u16(contents.size + 2))
  segment + contents
}

// Little-endian Exif data, as Canon and Sony write it, with the time that `big_endian_exif` has.
pub fn little_endian_exif() -> List<u8> {
  concat([
    hex("4949 2a00 08000000 0100 6987 0400 01000000 1a000000 00000000"),
    hex("0200 0390 0200 14000000 38000000 9192 0200 0a000000 4c000000 00000000"),
    "2027:01:07 09:15:02\0",
    "250000000\0",
  ])
}

// A raw file that follows TIFF/EP, as a DNG may. It has that same time, but in its first directory,
// beside a DNGVersion, and no Exif directory.
pub fn tiff_ep() -> List<u8> {
  concat([
    hex("4949 2a00 08000000 0300 0390 0200 14000000 32000000 9192 0200 03000000 32350000"),
    hex("12c6 0100 04000000 01040000 00000000"),
    "2027:01:07 09:15:02\0",
  ])
}

pub fn box(kind: Str, contents: [u8]) -> List<u8> {
  concat([u32(contents.size + 8).be_bytes(), kind, contents])
}

fn exif_item() -> List<u8> { concat([hex("00000006"), "Exif\0\0", big_endian_exif()]) }

// Item 1 is the picture and item 2 is the Exif data, which is 130 bytes long and 40 from the start.
pub fn heic(
  iloc: Str = "01000000 4400 0001 0002 0000 0000 0001 00000028 00000082",
  brand: Str = "heic",
) -> List<u8> {
  picture = box("infe", concat([hex("02000000 0001 0000"), "hvc1\0"]))
  metadata = box("infe", concat([hex("03000001 00000002 0000"), "Exif\0"]))
  concat([
    box("ftyp", "{brand}\0\0\0\0mif1heic"),
    concat([hex("00000001"), "mdat", hex("0000000000000092"), exif_item()]),
    box("meta", concat([
      hex("00000000"),
      box("hdlr", "\0\0\0\0\0\0\0\0pict"),
      box("iinf", concat([hex("00000000 0002"), picture, metadata])),
      box("idat", concat(["grid", exif_item()])),
      box("iloc", hex(iloc)),
    ])),
  ])
}
