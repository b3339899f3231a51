// Reads the caller's photo folder, which has a folder for each camera.

import grants
import io
import ./clocks { Clocks, InvalidSlate, Slate }
import ./photo_file

pub data Photo { contents: List<u8>, captured: Moment }

// Lists everything that has to be accounted for, by path. That's all but the folders it went into.
pub fn list(photos: grants.Readable) -> List<io.Entry> {
  photos
    .walk(folder => not is_hidden(folder))
    .filter(entry => entry.stat.kind != :folder or is_hidden(entry.name))
}

fn is_hidden(path: Str) -> Bool { path.starts_with(".") or path.contains("/.") }

// Returns none if the file has no capture time.
pub fn read(photos: grants.Readable, path: Str) -> Photo? {
  if not photo_file.has_signature(photos.read_bytes_at(path, 0, photo_file.signature_size)) {
    return none
  }

  contents = photos.read(path)
  captured = try photo_file.capture_time(contents)
  Photo { contents, captured }
}

pub fn read_clocks(photos: grants.Readable, slates: [Slate]) -> Clocks {
  var cameras = Clocks()
  for slate in slates {
    photo = read(photos, slate.photo) else fail InvalidSlate.no_capture_time(slate.photo)
    cameras.add_slate(slate, photo.captured)
  }

  cameras
}
