// Finds the Exif data in a photo's file. The format is told from the contents, and not the name.

import ./exif
import ./heif

// Most raw formats, such as DNG, CR2, NEF and ARW, are TIFF files.
type Format = jpeg | tiff | heif

pub const signature_size = 12

fn format_of(start: [u8]) -> Format? {
  if start.starts_with([0xff, 0xd8, 0xff]) { return :jpeg }
  if start.starts_with("II*\0") or start.starts_with("MM\0*") { return :tiff }
  if heif.has_signature(start) { :heif } else { none }
}

// Whether a file that starts with these bytes is worth reading. Cards also hold very large videos.
pub fn has_signature(start: [u8]) -> Bool { format_of(start) is not none }

// Returns what the camera's clock showed for this photo, or none if the file doesn't say.
pub fn capture_time(file: [u8]) -> Moment? {
  exif.capture_time(match try format_of(file) {
    :jpeg => try exif_in_jpeg(file)
    :tiff => file
    :heif => try heif.exif_in(file)
  })
}

// Looking at just the signature never turns away a file whose capture time could be read.
pub proof fn signature_is_enough(file: [u8]) {
  claim if capture_time(file) is not none { has_signature(file.first_items(signature_size)) }
}

// A JPEG is a run of segments. Each has 0xff, a marker, and a size that counts its own two bytes.
fn exif_in_jpeg(file: [u8]) -> [u8]? {
  var rest = try file.strip_prefix([0xff, 0xd8])
  while rest is [0xff, marker, ..] {
    decreases rest.size

    match marker {
      0xff => rest = rest[1..]    // Padding.
      0xda | 0xd9 => return none  // The picture itself begins, or the file ends.
      else => {
        end = 2 + Int(try rest.be16(2))
        segment = try rest.slice(4, end)
        if marker == 0xe1 and segment.strip_prefix("Exif\0\0") is some(data) { return data }
        rest = rest[end..]
      }
    }
  }

  none
}
