// Finds the Exif data in a photo's file. The format is told from the contents, and not the name.

import ./exif

const jpeg_start: [u8] = [0xff, 0xd8, 0xff]

pub const signature_size = 3

// Whether a file that starts with these bytes is worth reading. Cards also hold very large videos.
pub fn has_signature(start: [u8]) -> Bool { start.starts_with(jpeg_start) }

// Returns what the camera's clock showed for this photo, or none if the file doesn't say.
pub fn capture_time(file: [u8]) -> Moment? { exif.capture_time(try exif_in_jpeg(file)) }

// A JPEG is a run of segments. Each has 0xff, a marker, and a size that counts its own two bytes.
fn exif_in_jpeg(file: [u8]) -> [u8]? {
  if not file.starts_with(jpeg_start) { return none }
  var rest = file[2..]
  while rest is [0xff, marker, ..] {
    decreases rest.size

    match marker {
      0xff => rest = rest[1..]    // Padding.
      0xda | 0xd9 => return none  // The picture itself begins, or the file ends.
      else => {
        end = 2 + Int(try rest.be16(2))
        segment = try rest.slice(4, end)
        if marker == 0xe1 and segment.strip_prefix("Exif\0\0") is some(data) { return data }
        rest = rest[end..]
      }
    }
  }

  none
}
