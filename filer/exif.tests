import ./samples { big_endian_exif, hex }

expect capture_time(big_endian_exif()) == time.parse("2027-01-07T09:15:02.250Z")

test "little-endian data is read, with a long subsecond that's stored apart from its field" {
  data = concat([
    hex("4949 2a00 08000000 0100 6987 0400 01000000 1a000000 00000000"),
    hex("0200 0390 0200 14000000 38000000 9192 0200 0a000000 4c000000 00000000"),
    "2000:02:29 23:59:59\0",
    "012345678\0",
  ])
  expect capture_time(data) == time.parse("2000-02-29T23:59:59.012345Z")
}

test "a blank subsecond leaves the whole second" {
  expect capture_time(big_endian_exif(subsecond: "   ")) == time.parse("2027-01-07T09:15:02Z")
}

test "a missing subsecond leaves the whole second" {
  data = big_endian_exif().replace(hex("9291"), hex("9290"))  // That tag is for another date.
  expect capture_time(data) == time.parse("2027-01-07T09:15:02Z")
}

test "the date of the last edit doesn't stand in for a missing capture time" {
  expect capture_time(big_endian_exif().replace(hex("9003"), hex("9004"))) is none
}

test "if both directories have a capture time, the Exif one's is taken" {
  // This makes the first directory's DateTime of 2030 a DateTimeOriginal.
  data = big_endian_exif().replace(hex("0132 0002"), hex("9003 0002"))
  expect capture_time(data) == time.parse("2027-01-07T09:15:02.250Z")
}

test "a date that isn't stored as text is no capture time" {
  expect capture_time(big_endian_exif().replace(hex("9003 0002"), hex("9003 0003"))) is none
}

test "an unset or impossible date is no capture time" {
  date_time = each("0000:00:00 00:00:00", "    :  :     :  :  ", "2027:02:30 09:15:02")
  expect capture_time(big_endian_exif(date_time)) is none
}

test "data that's cut off before the end of the date has no capture time" {
  expect capture_time(big_endian_exif()[..each(0..100)]) is none
}

type Place = first_directory | exif_directory

// A field is a tag, a kind, a count and a value, which take this many bytes.
const field_parts = [2, 2, 4, 4]

fn put_number(edit data: List<u8>, number: Int, size: Int, is_big_endian: Bool) {
  bytes = copy u32(number).le_bytes()[..size]
  data.append(if is_big_endian { bytes.reversed() } else { bytes })
}

// The date is at 8, then comes the Exif directory at 28, and the first directory is last.
test "a capture time is read from either directory, among any other fields" (
  place: Place,
  has_exif_directory: Bool,
  is_big_endian: Bool,
  other_tags: List<u8>,
) {
  date = [[date_time_original_tag, ascii_kind, 20, 8]].list()
  others = other_tags.map(tag => [Int(tag), ascii_kind, 20, 8])
  exif = if place == :exif_directory { others + date } else { others }
  var first = if place == :first_directory { others + date } else { others }
  if has_exif_directory or place == :exif_directory { first.push([exif_directory_tag, 4, 1, 28]) }

  var data = hex(if is_big_endian { "4d4d 002a" } else { "4949 2a00" })
  put_number(edit data, 28 + 2 + exif.size * field_size + 4, 4, is_big_endian)
  data.extend("2027:01:07 09:15:02\0")
  for directory in [exif, first] {
    put_number(edit data, directory.size, 2, is_big_endian)
    for field in directory {
      for index, size in field_parts { put_number(edit data, field[index], size, is_big_endian) }
    }

    data.put_be32(0)
  }

  expect capture_time(data) == time.parse("2027-01-07T09:15:02Z")
}
