// Reads the caller's photo folder, which has a folder for each camera.

import grants
import io
import ./clocks { Clocks, InvalidSlate, Slate }
import ./names { is_hidden }
import ./photo_file

// A photo is read into memory whole. A TIFF's offsets can't reach past this, and JPEGs and HEICs
// are far smaller, so a larger file is damaged or is a video.
pub const max_photo_bytes = 1 << 32

pub data Photo { contents: List<u8>, captured: Moment }

// Nothing in the tree is taken for a camera's photo, so any that were there would go unreported.
pub data TreeIsPhotoFolder {}

TreeIsPhotoFolder is Shown {
  fn text(self) -> Text {
    "the tree can't be the photo folder, or have a camera's slate photo in it"
  }
}

// Lists by path everything that has to be accounted for, which is all but the folders that it went
// into. The tree may be inside the photo folder, and is then left out.
pub fn list(photos: grants.Readable, slates: [Slate], tree: grants.Readable) -> List<io.Entry> {
  // Only a folder is ever left out, and nothing is added or listed twice.
  claim if succeeds {
    any grants.Readable.walk(_, _) returned found {
      every name: Text {
        found.count(entry => entry.name == name and entry.stat.kind != :folder)
          <= result.count(entry => entry.name == name)
          <= found.count(entry => entry.name == name)
      }
    }
  }

  tree_stat = tree.stat(".")
  if is_same(photos.stat("."), tree_stat) { fail TreeIsPhotoFolder {} }
  entries = photos.walk(folder => {
    // It goes into every folder, however deep, unless that's hidden or is the tree.
    claim if succeeds and not result {
      is_hidden(folder) or any grants.Readable.stat(_, name) returned some(stat) {
        name == folder and tree_stat is some(skipped) and stat.is_same_file(skipped)
      }
    }

    not is_hidden(folder) and not is_same(photos.stat(folder), tree_stat)
  })

  if entries.first_where(entry => is_same(entry.stat, tree_stat)) is some(inner_tree) {
    prefix = "{inner_tree.name}/"
    if slates.any(slate => slate.photo.starts_with(prefix)) { fail TreeIsPhotoFolder {} }
  }

  entries.filter(entry => {
    entry.stat.kind != :folder or (is_hidden(entry.name) and not is_same(entry.stat, tree_stat))
  })
}

fn is_same(first: io.Stat?, second: io.Stat?) -> Bool {
  first is some(a) and second is some(b) and a.is_same_file(b)
}

// Returns none if the file has no capture time.
pub fn read(photos: grants.Readable, path: Str) -> Photo? {
  // A photo is the whole of the file at this path, with the time that's in those same bytes.
  claim if succeeds and result is some(photo) {
    any grants.Readable.read(_, name, _) returned contents {
      name == path
        and photo.contents == contents
        and photo_file.capture_time(contents) == photo.captured
    }
  }

  // A file is only turned away for its signature, or for having no capture time.
  claim if succeeds and result is none {
    (any grants.Readable.read_bytes_at(_, name, at, size) returned start {
      name == path
        and at == 0
        and size >= photo_file.signature_size
        and not photo_file.has_signature(start)
    })
      or any grants.Readable.read(_, name, _) returned contents {
        name == path and photo_file.capture_time(contents) is none
      }
  }

  // Only a file that starts like a photo is read whole, and no smaller limit turns one away.
  claim before grants.Readable.read(_, _, max_bytes) {
    last photo_file.has_signature(_) returned true and max_bytes == max_photo_bytes
  }

  if not photo_file.has_signature(photos.read_bytes_at(path, 0, photo_file.signature_size)) {
    return none
  }

  contents = photos.read(path, max_bytes: max_photo_bytes)
  captured = try photo_file.capture_time(contents)
  Photo { contents, captured }
}

pub fn read_clocks(photos: grants.Readable, slates: [Slate]) -> Clocks {
  claim if succeeds {
    every slate in slates {
      any read(_, path) returned some(photo) {
        path == slate.photo and result.offset_for(path) == slate.timecode - photo.captured
      }
    }
  }

  var cameras = Clocks()
  for slate in slates {
    photo = read(photos, slate.photo) else fail InvalidSlate.no_capture_time(slate.photo)
    cameras.add_slate(slate, photo.captured)
  }

  cameras
}
