// Reads the capture time from Exif data, which is laid out as a TIFF file: a header, and then
// directories of tagged fields that point to each other by offset.

import time

const exif_directory_tag = 0x8769
const date_time_original_tag = 0x9003
const subsecond_original_tag = 0x9291

const field_size = 12
const ascii_kind = 2

type Tiff { bytes: [u8], is_big_endian: Bool }

// Returns what the camera's clock showed when the shutter fired, as if that clock were on UTC.
// Other dates in the data are no substitute, since they change whenever the photo is edited.
pub fn capture_time(bytes: [u8]) -> Moment? {
  if not bytes.starts_with("MM") and not bytes.starts_with("II") { return none }
  tiff = Tiff { bytes, is_big_endian: bytes.starts_with("MM") }
  first = try tiff.long(4)

  // A raw file that follows TIFF/EP, as a DNG may, keeps the same fields in its first directory.
  tiff.time_in_exif_directory(first) else tiff.time_in(first)
}

fn Tiff.time_in_exif_directory(self, first: u32) -> Moment? {
  pointer = try @find_field(first, exif_directory_tag)
  @time_in(try @long(pointer + 8))
}

fn Tiff.time_in(self, directory: u32) -> Moment? {
  second = try parse_date_time(try @text(directory, date_time_original_tag))
  subsecond = @text(directory, subsecond_original_tag) else return second
  second + parse_fraction(subsecond)
}

fn Tiff.short(self, at: Int) -> u16? {
  if @is_big_endian { @bytes.be16(at) } else { @bytes.le16(at) }
}

fn Tiff.long(self, at: Int) -> u32? {
  if @is_big_endian { @bytes.be32(at) } else { @bytes.le32(at) }
}

// Returns the offset of the field with this tag. A field is a tag, a kind, a count and a value.
fn Tiff.find_field(self, directory: u32, tag: Int) -> Size? {
  for index in 0..Int(try @short(directory)) {
    field = Int(directory) + 2 + index * field_size
    if (try @short(field)) == tag { return field }
  }

  none
}

fn Tiff.text(self, directory: u32, tag: Int) -> [u8]? {
  field = try @find_field(directory, tag)
  if @short(field + 2) != ascii_kind { return none }
  size = try @long(field + 4)

  // A value of up to four bytes is in the field itself.
  start: Int = if size <= 4 { field + 8 } else { try @long(field + 8) }
  (text, _) = (try @bytes.slice(start, start + size)).cut(0)
  text.trim()
}

// Reads "2027:01:07 09:15:02". A camera whose clock was never set writes zeros or blanks.
fn parse_date_time(text: [u8]) -> Moment? {
  if text.size != 19 { return none }
  date = try time.Date.parse(text[..10].replace(":", "-"))
  date.at(try time.TimeOfDay.parse(text[11..]))
}

// Reads the digits after the decimal point, so "5" and "500" are both half a second.
fn parse_fraction(digits: [u8]) -> Duration {
  var fraction = 0s, place = 100ms
  for byte in digits {
    digit = byte.to_digit(10) else break
    fraction += place * Int(digit)
    place = place / 10
  }

  fraction
}
