// Names the copies, and tells from a file's name which photo it could be a copy of.

import codec
import sha256
import ./clocks
import ./names { Name }
import ./schedule { Look }
import ./time_prefix

const fingerprint_bytes = 6

// Disks allow no longer name.
const max_name_bytes = 255

// Copies are found by their names, so changing these would file a photo with a long one again.
const max_label_bytes = 200
const max_extension_bytes = 40

// Names the copy of "A/DCIM/IMG_0002.JPG" as in "A_IMG_0002_3f9a1c07b2d4.JPG". Cameras reuse their
// file names, so it takes a fingerprint of the contents to tell photos apart. A photo is known by
// this name, which leaves out its time, since mending a slate changes that.
pub fn copy_name(photo: Str, contents: [u8]) -> Name {
  (stem, extension) = names.last_in(photo).cut_last('.')
  label = if clocks.camera_of(photo) is some(camera) { "{camera}_{stem}" } else { "{stem}" }
  fingerprint = codec.hex(sha256.sha256(contents)[..fingerprint_bytes])
  ending = extension.map(text => ".{text.first_bytes(max_extension_bytes)}") else ""
  Name("{label.first_bytes(max_label_bytes)}_{fingerprint}{ending}")
}

// The name that a new copy is saved under.
pub fn timed_name(corrected: Moment, name: Name) -> Name {
  claim result.text.starts_with(time_prefix.of(corrected))
  claim result.text.size <= 255

  Name(after_time(name)).with_prefix(time_prefix.of(corrected))
}

// Leaves room for a time. The label is short enough that only a long extension is ever cut.
fn after_time(name: Name) -> Str { name.text.first_bytes(max_name_bytes - time_prefix.size) }

// Puts the time that `other` starts with, if it has one, before this name.
pub fn with_time_of(other: Str, name: Name) -> Name {
  Name("{time_prefix.split(other).0}{name.text}".first_bytes(max_name_bytes))
}

pub fn copy_path(look: Look, name: Name) -> Text {
  claim names.is_safe_path(result, 4)
  claim result.bytes == look.folder().bytes + "/" + name.text.bytes

  "{look.folder()}/{name.text}"
}

pub fn has_fingerprint(name: Str) -> Bool {
  ends_with_fingerprint(name) or ends_with_fingerprint(name.cut_last('.').0)
}

fn ends_with_fingerprint(text: Str) -> Bool {
  text.cut_last('_').1 is some(digits) and codec.from_hex(digits)?.size == fingerprint_bytes
}

pub fn is_from_camera_of(photo: Str, copy_name: Str) -> Bool {
  camera = clocks.camera_of(photo) else return false
  start = Name("{camera}_".first_bytes(max_label_bytes)).text
  copy_name.starts_with(start) or time_prefix.split(copy_name).1.starts_with(start)
}

// Names are compared by their keys, which ignore case.
pub fn key_of(path: Str) -> Text { names.path_key(names.last_in(path)) }

// A file is also known by its whole name, since what looks like a time may be its camera's name.
pub fn keys_of_file(path: Str) -> List<Text> {
  key = key_of(path)
  (prefix, rest) = time_prefix.split(key)
  if prefix.is_empty() { [key] } else { [rest, key] }
}

// A copy that has no time wasn't cut to leave room for one.
pub fn keys_of_copy(name: Name) -> List<Text> {
  key = key_of(name.text)
  if after_time(name) == name.text { [key] } else { [key, key_of(after_time(name))] }
}
