// Reads the caller's photo folder, which has a folder for each camera.

import grants
import io
import ./choices {
  CheckedChoice, Choice, ChoiceProblem, InvalidChoice, Reach, Scope, Shot, in_order,
}
import ./clocks { Clocks, InvalidSlate, Slate, camera_of }
import ./copy_names
import ./lookups { Walk, is_canceled_or_busy, is_same, route_to }
import ./names { Name, is_hidden, path_in, path_key }
import ./photo_file
import ./placement { Reason }
import ./schedule { Schedule }
import ./tree as trees { TreeIsPhotoFolder }

// A photo is read into memory whole. A TIFF's offsets can't reach past this, and JPEGs and HEICs
// are far smaller, so a larger file is damaged or is a video.
const max_photo_bytes = 1 << 32

pub data Photo { contents: List<u8>, captured: Moment }

pub fn Photo.shot(self, path: Str, copy_name: Name) -> Shot {
  Shot { path, copy_key: path_key(copy_name.text), captured: @captured }
}

// Something that the report has to account for. It's only read if nothing has ruled it out.
pub data Entry { name: Text, ruled_out: Reason? }

// A disk that ignores case finds a photo by any spelling, but a camera is known by its exact name.
// On another disk this may be a different file, so it doesn't show that the slate's isn't a link.
pub fn Entry.is_photo_of(self, slate: Slate) -> Bool {
  @ruled_out is none
    and camera_of(@name) == camera_of(slate.photo)
    and path_key(@name) == path_key(slate.photo)
}

pub data Listing {
  entries: List<Entry>,      // Sorted by path.
  failures: List<io.Error>,  // Why each entry that couldn't be looked up wasn't, in the same order.
  inner_tree: Text?,         // The tree's path, if it's inside the photo folder.
}

// Lists all but the folders that it went into. If the tree is inside the photo folder, the
// package's own files there are left out too.
pub fn list(photos: grants.Readable, slates: [Slate], tree: grants.Readable) -> Listing {
  // It's what was found and what was lost, with nothing added, dropped or listed twice.
  claim if succeeds {
    any search(_, _) returned found {
      any entries_for(sifted, _) returned kept {
        sifted == found.entries and every entry: Entry {
          result.entries.count(other => other == entry)
            == kept.count(other => other == entry)
              + result.failures.count(failure => lost_entry(failure) == entry)
        }
      }
    }
  }

  // Of the names that were lost, only the package's own are left out.
  claim if succeeds {
    any search(_, _) returned found {
      every path: Text {
        result.failures.count(failure => failure.path == path)
          == if is_own(path, result.inner_tree) {
            0
          } else {
            found.failures.count(failure => failure.path == path)
          }
      }
    }
  }

  if is_same(photos.stat("."), tree.stat(".")) { fail TreeIsPhotoFolder {} }
  found = search(photos, tree)

  // The tree is only looked up after a folder that may be it, since another call may have made it.
  inner_tree = found.path_of(tree.stat("."))
  if slates.any(slate => path_in(inner_tree, slate.photo) is not none) { fail TreeIsPhotoFolder {} }
  failures = found.failures.filter(failure => not is_own(failure.path, inner_tree))
  entries = entries_for(found.entries, inner_tree) + failures.map(lost_entry)
  Listing {
    entries: entries.sorted_by(entry => entry.name[..]),
    failures: failures.sorted_by(failure => failure.path[..]),
    inner_tree,
  }
}

// The listing is made before the tree is locked, so that a refused call writes nothing. If it may
// have caught a copy that another call was still saving, this lists again. Call it under the lock.
pub fn Listing.without_drafts(
  take self,
  photos: grants.Readable,
  slates: [Slate],
  tree: grants.Readable,
) -> Listing {
  claim if succeeds { result == self or list returned result }

  may_have_draft = @entries.any(entry => {
    path_in(@inner_tree, entry.name) is some(rest) and trees.may_be_draft(rest)
  })

  if may_have_draft { list(photos, slates, tree) } else { self }
}

// Returns why this path, or a folder above it, couldn't be looked up, if it couldn't.
pub fn Listing.failure_at(self, path: Str) -> io.Error? {
  @failures.first_where(failure => "{path}/".starts_with("{failure.path}/"))
}

// Walks the cards. Each name that a folder lists ends up either as an entry or as a failure.
fn search(photos: grants.Readable, tree: grants.Readable) -> Walk {
  claim if succeeds {
    any lookups.walk(_, _) returned found {
      result.entries == found.entries and Walk.failures_among(found, _) returned result.failures
    }
  }

  // A damaged card can list a name and then say that it's missing, and only that list shows it.
  // It's read just ahead of the walk, so that a file that arrives meanwhile isn't thought lost.
  var listed = Set.of(photos.list_names("."))
  found = lookups.walk(photos, folder => {
    // It goes into every folder, however deep, unless that's hidden.
    claim if succeeds and not result { is_hidden(folder) }

    if is_hidden(folder) and not is_same(photos.stat(folder), tree.stat(".")) { return false }
    listed.extend(photos.list_names(folder).map(name => "{folder}/{name}"))
    true
  })

  failures = found.failures_among(listed.keys())
  Walk { ..found, failures }
}

fn entries_for(found: [io.Entry], inner_tree: Text?) -> List<Entry> {
  // Only a folder or a file of the package's own is left out, and nothing is added or listed twice.
  claim every name: Text {
    found.count(entry => entry.name == name and not may_leave_out(entry, inner_tree))
      <= result.count(entry => entry.name == name)
      <= found.count(entry => entry.name == name)
  }

  // A file is only ruled out for being in the tree.
  claim every entry in result {
    entry.ruled_out is none
      or path_in(inner_tree, entry.name) is not none
      or found.any(other => other.name == entry.name and other.stat.kind != :file)
  }

  kept = found.filter(entry => {
    if entry.stat.kind != :folder { return not is_own(entry.name, inner_tree) }
    is_hidden(entry.name) and entry.name != inner_tree
  })

  kept.map(entry => Entry { name: entry.name, ruled_out: reason_to_skip(entry, inner_tree) })
}

spec fn may_leave_out(entry: io.Entry, inner_tree: Text?) -> Bool {
  entry.stat.kind == :folder or is_own(entry.name, inner_tree)
}

fn lost_entry(failure: io.Error) -> Entry {
  Entry { name: failure.path, ruled_out: :unreadable(failure.reason) }
}

fn reason_to_skip(entry: io.Entry, inner_tree: Text?) -> Reason? {
  if entry.stat.kind != :file { return :not_opened }
  if path_in(inner_tree, entry.name) is none { none } else { :in_tree }
}

fn is_own(path: Str, inner_tree: Text?) -> Bool {
  path_in(inner_tree, path) is some(rest) and trees.is_own_file(rest)
}

pub fn check_slates(slates: [Slate], listing: Listing) fails InvalidSlate | io.Error {
  claim succeeds == every slate in slates { listing.entries.any(entry => entry.is_photo_of(slate)) }

  for slate in slates {
    if listing.entries.any(entry => entry.is_photo_of(slate)) { continue }
    if listing.failure_at(slate.photo) is some(error) { fail error }
    fail InvalidSlate.not_listed(slate.photo)
  }
}

// Returns none if the file has no capture time.
pub fn read(photos: grants.Readable, path: Str) -> Photo? {
  // A photo is the whole of the file at this path, with the time that's in those same bytes.
  claim if succeeds and result is some(photo) {
    any grants.Readable.read(_, name, _) returned contents {
      name == path
        and photo.contents == contents
        and photo_file.capture_time(contents) == photo.captured
    }
  }

  claim if succeeds and result is some(photo) { photo.contents.size <= 4 * 1024 * 1024 * 1024 }

  // A file is only turned away for its signature, or for having no capture time.
  claim if succeeds and result is none {
    (any grants.Readable.read_bytes_at(_, name, at, size) returned start {
      name == path
        and at == 0
        and size >= photo_file.signature_size
        and not photo_file.has_signature(start)
    })
      or any grants.Readable.read(_, name, _) returned contents {
        name == path and photo_file.capture_time(contents) is none
      }
  }

  // Only a file that starts like a photo is read whole, and no smaller limit turns one away.
  claim before grants.Readable.read(_, _, max_bytes) {
    last photo_file.has_signature(_) returned true and max_bytes == 4 * 1024 * 1024 * 1024
  }

  if not photo_file.has_signature(photos.read_bytes_at(path, 0, photo_file.signature_size)) {
    return none
  }

  contents = photos.read(path, max_bytes: max_photo_bytes)
  captured = try photo_file.capture_time(contents)
  Photo { contents, captured }
}

pub fn read_clocks(photos: grants.Readable, slates: [Slate]) -> Clocks {
  claim if succeeds {
    every slate in slates {
      any read(_, path) returned some(photo) {
        path == slate.photo and result.offset_for(path) == slate.timecode - photo.captured
      }
    }
  }

  claim if succeeds {
    every camera, _ in result.offsets { slates.any(slate => camera_of(slate.photo) == camera) }
  }

  var cameras = Clocks()
  for slate in slates {
    if route_to(photos, slate.photo).link() is not none {
      fail InvalidSlate.not_listed(slate.photo)
    }

    photo = read(photos, slate.photo) else fail InvalidSlate.no_capture_time(slate.photo)
    cameras.add_slate(slate, photo.captured)
  }

  cameras
}

pub fn check_choices(
  photos: grants.Readable,
  choices: [Choice],
  listing: Listing,
  schedule: Schedule,
  tree: grants.Readable,
) -> List<CheckedChoice> {
  // No choice is dropped or made up, and each covers what it names.
  claim if succeeds {
    every choice in choices { result.any(item => item.choice == choice) }
  }

  claim if succeeds {
    every item in result {
      choices.has(item.choice)
        and item.reach.is_for(item.choice.covers)
        and item.reach.goes_forward()
        and schedule.windows.any(window => item.choice.fits(window.look))
    }
  }

  if choices.is_empty() { return [] }
  listed = Set.of(
    listing.entries.filter(entry => entry.ruled_out is none).map(entry => listed_as(entry.name))
  )

  var checked = List<CheckedChoice>()
  for choice in in_order(choices) {
    if not choice.is_in(schedule) { fail InvalidChoice { choice, problem: :not_in_schedule } }
    reach = reach_of(photos, choice.covers, listed, tree) catch ChoiceProblem(problem) {
      if problem is :not_listed(path) and listing.failure_at(path) is some(error) {
        fail InvalidChoice { choice, problem: :unreadable(path, error.reason) }
      }

      fail InvalidChoice { choice, problem }
    }

    checked.push(CheckedChoice { choice, reach })
  }

  checked
}

// The key that a path is looked for by in the listing, by the rule of `Entry.is_photo_of`.
fn listed_as(path: Str) -> (Text?, Text) { (camera_of(path), path_key(path)) }

fn reach_of(
  photos: grants.Readable,
  scope: Scope,
  listed: Set<(Text?, Text)>,
  tree: grants.Readable,
) -> Reach {
  claim if succeeds { result.is_for(scope) and result.goes_forward() }

  match scope {
    :photo(path) => :photo(read_named(photos, path, listed, tree))
    :run(first_path, last_path) => {
      first = read_named(photos, first_path, listed, tree)
      last = read_named(photos, last_path, listed, tree)
      if camera_of(first_path) != camera_of(last_path) { fail ChoiceProblem.different_cameras }
      if last.captured < first.captured { fail ChoiceProblem.ends_before_start }
      :run(first, last)
    }
    :camera(camera) => {
      if not has_camera(photos, camera, tree) { fail ChoiceProblem.no_such_camera }
      :camera(camera)
    }
  }
}

// Reads a photo that a choice names, and refuses what would be refused as a slate's.
fn read_named(
  photos: grants.Readable,
  path: Str,
  listed: Set<(Text?, Text)>,
  tree: grants.Readable,
) -> Shot {
  claim if succeeds {
    last read(_, name) returned some(photo)
      and name == path
      and result.path == path
      and result.captured == photo.captured
  }

  route = route_to(photos, path) catch e { fail unreadable(path, e) }
  if route.link() is not none { fail ChoiceProblem.not_listed(path) }
  found = read(photos, path) catch e { fail unreadable(path, e) }
  photo = found else fail ChoiceProblem.no_capture_time(path)
  if camera_of(path) is none { fail ChoiceProblem.no_camera(path) }
  if not listed.has(listed_as(path)) or route.goes_through(tree.stat(".")) {
    fail ChoiceProblem.not_listed(path)
  }

  photo.shot(path, copy_names.copy_name(path, photo.contents))
}

// It goes by the listing, since a disk that ignores case would find the folder by any spelling.
fn has_camera(photos: grants.Readable, camera: Str, tree: grants.Readable) -> Bool {
  if not photos.list_names(".").has(camera) { return false }
  stat = photos.stat(camera) catch e { fail unreadable(camera, e) }
  stat?.kind == :folder and not is_hidden(camera) and not is_same(stat, tree.stat("."))
}

// Blames the choice that names this path, unless the call ran out of time.
fn unreadable(path: Str, error: io.Error) -> ChoiceProblem {
  if is_canceled_or_busy(error) { fail error }
  :unreadable(path, error.reason)
}
