import time
import ./samples { big_endian_exif, box, heic, hex, jpeg_segment, little_endian_exif }

const taken = time.parse("2027-01-07T09:15:02.250Z")

fn exif_segment() -> List<u8> { jpeg_segment(0xe1, concat(["Exif\0\0", big_endian_exif()])) }

test "a JPEG's Exif data is found after other segments and padding" {
  file = concat([
    hex("ffd8"),
    jpeg_segment(0xe0, "JFIF\0"),
    jpeg_segment(0xe1, "http://ns.adobe.com/xap/1.0/\0"),
    hex("ffff"),
    exif_segment(),
    hex("ffd9"),
  ])
  expect capture_time(file) == taken
}

test "what follows the start of a JPEG's picture, or its end, isn't taken for Exif data" {
  marker = each(u8(0xda), 0xd9)
  expect capture_time(concat([hex("ffd8"), jpeg_segment(marker, ""), exif_segment()])) is none
}

expect capture_time("") is none
expect capture_time("call sheet") is none
expect capture_time(hex("ffd8 ffe0 0000 ffe0 0000")) is none
expect capture_time(hex("ffd8 ffe1 ffff 00")) is none

expect capture_time(big_endian_exif()) == taken
expect capture_time(little_endian_exif()) == taken

test "a HEIC's Exif data is found by each version of its item table" {
  iloc = each(
    "00000000 4440 0002 0001 0000 00000000 0000 0002 0000 00000020 0001 00000008 00000082",
    "01000000 4400 0002 0001 0001 0000 0001 00000000 00000004 0002 0000 0000 0001 00000028 00000082",
    "02000000 8004 00000001 00000002 0001 0000 0001 00000000 0000000000000004",
  )
  expect has_signature(heic(iloc)[..signature_size])
  expect capture_time(heic(iloc)) == taken
}

test "a HEIC whose item table is damaged has no capture time" {
  iloc = each(
    "00000000 4400 0001 0002 0000 0001 ffffffff 00000082",
    "00000000 8800 0001 0002 0000 0001 ffffffffffffffff ffffffffffffffff",
    "00000000 ff00 0001 0002 0000 0001",
    "02000000 0000 ffffffff",
    "",
  )
  expect capture_time(heic(iloc)) is none
}

test "a HEIC whose Exif data is unlisted, in pieces or somewhere else has no capture time" {
  iloc = each(
    "01000000 4400 0001 0001 0000 0000 0001 00000028 00000082",
    "01000000 4400 0001 0002 0000 0000 0002 00000028 00000082 00000000 00000004",
    "01000000 4400 0001 0002 0002 0000 0001 00000028 00000082",
    "01000000 4400 0001 0002 0000 0001 0001 00000028 00000082",
  )
  expect capture_time(heic(iloc)) is none
}

test "a HEIC may count its items in four bytes, and have nothing before its Exif data" {
  entry = box("infe", concat([hex("02000000 0001 0000"), "Exif\0"]))
  meta = concat([
    hex("00000000"),
    box("iinf", concat([hex("01000000 00000001"), entry])),
    box("iloc", hex("01000000 4400 0001 0001 0001 0000 0001 00000000 00000000")),
    box("idat", concat([hex("00000000"), little_endian_exif()])),
  ])
  expect capture_time(box("ftyp", "heic") + box("meta", meta)) == taken
}

test "a HEIC's last box may leave its size out" {
  var file = heic()
  meta = file.find_bytes("meta") else panic("it has that box")
  for at in meta - 4..meta { file[at] = 0 }
  expect capture_time(file) == taken
}

expect not has_signature(box("ftyp", "qt  \0\0\0\0"))
