// Lists and reads the caller's photo folder, which has a folder for each camera.

import grants
import io
import ./choices { Shot }
import ./clocks { camera_of }
import ./lookups { Walk, is_same }
import ./names { Name, is_hidden, path_in, path_key }
import ./photo_file
import ./placement { Reason }
import ./tree as trees { TreeIsPhotoFolder }

// A photo is read into memory whole. A TIFF's offsets can't reach past this, and JPEGs and HEICs
// are far smaller, so a larger file is damaged or is a video.
const max_photo_bytes = 1 << 32

pub data Photo { contents: List<u8>, captured: Moment }

pub fn Photo.shot(self, path: Str, copy_name: Name) -> Shot {
  Shot { path, copy_key: path_key(copy_name.text), captured: @captured }
}

// Something that the report has to account for. It's only read if nothing has ruled it out.
pub data Entry { name: Text, ruled_out: Reason? }

pub type Listing {
  pub readonly entries: List<Entry>,  // These are sorted by path.
  pub readonly inner_tree: Text?,     // The tree's path, if it's inside the photo folder.
  failures: List<io.Error>,           // The names that couldn't be looked up, sorted by path.
  originals: Set<PathKey>,            // The entries that aren't ruled out.
}

// A disk that ignores case finds a photo by any spelling, but a camera is known by its exact name.
pub type PathKey = (Text?, Text)

pub fn listed_as(path: Str) -> PathKey { (camera_of(path), path_key(path)) }

pub spec fn Entry.is_original(self, key: PathKey) -> Bool {
  @ruled_out is none and listed_as(@name) == key
}

// Lists all but the folders that it went into. If the tree is inside the photo folder, the
// package's own files there are left out too.
pub fn list(photos: grants.Readable, tree: grants.Readable) -> Listing {
  // It's what was found and what was lost, with nothing added, dropped or listed twice.
  claim if succeeds {
    any search(_, _) returned found {
      any entries_for(sifted, _) returned kept {
        any lost_entries(failures, _) returned lost {
          sifted == found.entries and failures == found.failures and every entry: Entry {
            result.entries.count(other => other == entry)
              == kept.count(other => other == entry) + lost.count(other => other == entry)
          }
        }
      }
    }
  }

  claim if succeeds {
    every key: PathKey {
      result.originals.has(key) == result.entries.any(entry => entry.is_original(key))
    }
  }

  if is_same(photos.stat("."), tree.stat(".")) { fail TreeIsPhotoFolder {} }
  found = search(photos, tree)

  // The tree is only looked up after a folder that may be it, since another call may have made it.
  inner_tree = found.path_of(tree.stat("."))
  entries = entries_for(found.entries, inner_tree) + lost_entries(found.failures, inner_tree)
  originals = Set.of(entries.filter_map(entry => {
    if entry.ruled_out is none { listed_as(entry.name) } else { none }
  }))

  Listing {
    entries: entries.sorted_by(entry => entry.name[..]),
    inner_tree,
    failures: found.failures.sorted_by(failure => failure.path[..]),
    originals,
  }
}

// The listing is made before the tree is locked, so that a refused call writes nothing. If it may
// have caught a copy that another call was still saving, this lists again. Call it under the lock.
pub fn Listing.entries_without_drafts(
  self,
  photos: grants.Readable,
  tree: grants.Readable,
) -> List<Entry> {
  claim if succeeds {
    result == @entries or any list(_, _) returned again { result == again.entries }
  }

  may_have_draft = @entries.any(entry => {
    path_in(@inner_tree, entry.name) is some(rest) and trees.may_be_draft(rest)
  })

  if may_have_draft { list(photos, tree).entries } else { @entries }
}

// Whether it has an ordinary file outside the tree at this path. On a disk that tells case apart,
// that may be another file, beside a link. `named_photos.read_named` is what refuses links.
pub fn Listing.has_original(self, path: Str) -> Bool { @originals.has(listed_as(path)) }

// Returns why this path, or a folder above it, couldn't be looked up, if it couldn't. The package's
// own files don't count, since they wouldn't have been listed anyway.
pub fn Listing.failure_at(self, path: Str) -> io.Error? {
  @failures.first_where(failure => {
    "{path}/".starts_with("{failure.path}/") and not is_own(failure.path, @inner_tree)
  })
}

// Walks the cards. Each name that a folder lists ends up either as an entry or as a failure.
fn search(photos: grants.Readable, tree: grants.Readable) -> Walk {
  claim if succeeds {
    any lookups.walk(_, _) returned found {
      result.entries == found.entries and Walk.failures_among(found, _) returned result.failures
    }
  }

  // A damaged card can list a name and then say that it's missing, and only that list shows it.
  // It's read just ahead of the walk, so that a file that arrives meanwhile isn't thought lost.
  var listed = Set.of(photos.list_names("."))
  found = lookups.walk(photos, folder => {
    // It goes into every folder, however deep, unless that's hidden.
    claim if succeeds and not result { is_hidden(folder) }

    if is_hidden(folder) and not is_same(photos.stat(folder), tree.stat(".")) { return false }
    listed.extend(photos.list_names(folder).map(name => "{folder}/{name}"))
    true
  })

  failures = found.failures_among(listed.keys())
  Walk { ..found, failures }
}

fn entries_for(found: [io.Entry], inner_tree: Text?) -> List<Entry> {
  // Only a folder or a file of the package's own is left out, and nothing is added or listed twice.
  claim every name: Text {
    found.count(entry => entry.name == name and not may_leave_out(entry, inner_tree))
      <= result.count(entry => entry.name == name)
      <= found.count(entry => entry.name == name)
  }

  // A file is only ruled out for being in the tree.
  claim every entry in result {
    entry.ruled_out is none
      or path_in(inner_tree, entry.name) is not none
      or found.any(other => other.name == entry.name and other.stat.kind != :file)
  }

  kept = found.filter(entry => {
    if entry.stat.kind != :folder { return not is_own(entry.name, inner_tree) }
    is_hidden(entry.name) and entry.name != inner_tree
  })

  kept.map(entry => Entry { name: entry.name, ruled_out: reason_to_skip(entry, inner_tree) })
}

spec fn may_leave_out(entry: io.Entry, inner_tree: Text?) -> Bool {
  entry.stat.kind == :folder or is_own(entry.name, inner_tree)
}

fn lost_entries(failures: [io.Error], inner_tree: Text?) -> List<Entry> {
  claim every name: Text {
    result.count(entry => entry.name == name)
      == if is_own(name, inner_tree) { 0 } else { failures.count(failure => failure.path == name) }
  }

  lost = failures.filter(failure => not is_own(failure.path, inner_tree))
  lost.map(failure => Entry { name: failure.path, ruled_out: :unreadable(failure.reason) })
}

fn reason_to_skip(entry: io.Entry, inner_tree: Text?) -> Reason? {
  if entry.stat.kind != :file { return :not_opened }
  if path_in(inner_tree, entry.name) is none { none } else { :in_tree }
}

fn is_own(path: Str, inner_tree: Text?) -> Bool {
  path_in(inner_tree, path) is some(rest) and trees.is_own_file(rest)
}

// Returns none if the file has no capture time.
pub fn read(photos: grants.Readable, path: Str) -> Photo? {
  // A photo is the whole of the file at this path, with the time that's in those same bytes.
  claim if succeeds and result is some(photo) {
    any grants.Readable.read(_, name, _) returned contents {
      name == path
        and photo.contents == contents
        and photo_file.capture_time(contents) == photo.captured
    }
  }

  claim if succeeds and result is some(photo) { photo.contents.size <= 4 * 1024 * 1024 * 1024 }

  // A file is only turned away for its signature, or for having no capture time.
  claim if succeeds and result is none {
    (any grants.Readable.read_bytes_at(_, name, at, size) returned start {
      name == path
        and at == 0
        and size >= photo_file.signature_size
        and not photo_file.has_signature(start)
    })
      or any grants.Readable.read(_, name, _) returned contents {
        name == path and photo_file.capture_time(contents) is none
      }
  }

  // Only a file that starts like a photo is read whole, and no smaller limit turns one away.
  claim before grants.Readable.read(_, _, max_bytes) {
    last photo_file.has_signature(_) returned true and max_bytes == 4 * 1024 * 1024 * 1024
  }

  if not photo_file.has_signature(photos.read_bytes_at(path, 0, photo_file.signature_size)) {
    return none
  }

  contents = photos.read(path, max_bytes: max_photo_bytes)
  captured = try photo_file.capture_time(contents)
  Photo { contents, captured }
}
