// Checks the slates and the choices against the photo folder.
//
// A photo that either one names has to pass `read_named`, and then be one of the listing's
// originals. They differ in just these ways:
// - A slate's photo is read before the cards are listed, so a fault in it is reported first.
// - If it can't be read or looked up, a slate fails the call with that error. A choice is refused.
// - A slate's photo in the tree means that the wrong folder was given as the tree, so the tree is
//   refused. That goes by how the path is spelled. A choice that leads into the tree is
//   `:not_listed`, however it's spelled.

import grants
import io
import ./choices {
  CheckedChoice, Choice, ChoiceProblem, InvalidChoice, Reach, Scope, Shot, in_order,
}
import ./clocks { Clocks, InvalidSlate, Slate, camera_of }
import ./copy_names { copy_name }
import ./lookups { Route, is_canceled_or_busy, is_same, route_to }
import ./names { is_hidden, path_in }
import ./photo_folder { Listing, Photo, read }
import ./schedule { Schedule }
import ./tree as trees { TreeIsPhotoFolder }

data Named { photo: Photo, route: Route }

// Why a path won't do, for a slate or for a choice.
type Fault = unreadable(io.Error) | no_capture_time | no_camera | not_listed

// A path with a link in it is never read, since the link could lead to another camera's photo.
fn read_named(photos: grants.Readable, path: Str) -> Named fails Fault {
  claim if succeeds {
    last read(_, name) returned some(photo) and name == path and result.photo == photo
  }

  route = route_to(photos, path) catch e { fail Fault.unreadable(e) }
  if route.link() is not none { fail Fault.not_listed }
  found = read(photos, path) catch e { fail Fault.unreadable(e) }
  photo = found else fail Fault.no_capture_time
  if camera_of(path) is none { fail Fault.no_camera }
  Named { photo, route }
}

// A card may answer one lookup and fail another, and then the one that failed is the real fault.
fn why_not_listed(listing: Listing, path: Str) -> Fault {
  if listing.failure_at(path) is some(error) { :unreadable(error) } else { :not_listed }
}

fn Fault.for_slate(self, path: Str) -> InvalidSlate fails io.Error {
  match self {
    :unreadable(error) => fail error
    :no_capture_time => :no_capture_time(path)
    :no_camera => :no_camera(path)
    :not_listed => :not_listed(path)
  }
}

fn Fault.for_choice(self, path: Str) -> ChoiceProblem fails io.Error {
  match self {
    :unreadable(error) if is_canceled_or_busy(error) => fail error
    :unreadable(error) => :unreadable(path, error.reason)
    :no_capture_time => :no_capture_time(path)
    :no_camera => :no_camera(path)
    :not_listed => :not_listed(path)
  }
}

pub fn read_clocks(photos: grants.Readable, slates: [Slate]) -> Clocks {
  claim if succeeds {
    every slate in slates {
      any read(_, path) returned some(photo) {
        path == slate.photo and result.offset_for(path) == slate.timecode - photo.captured
      }
    }
  }

  claim if succeeds {
    every camera, _ in result.offsets { slates.any(slate => camera_of(slate.photo) == camera) }
  }

  var cameras = Clocks()
  for slate in slates {
    named = read_named(photos, slate.photo) catch fault { fail fault.for_slate(slate.photo) }
    cameras.add_slate(slate, named.photo.captured)
  }

  cameras
}

pub fn check_slates(slates: [Slate], listing: Listing)
    fails InvalidSlate | TreeIsPhotoFolder | io.Error {
  claim succeeds == every slate in slates {
    path_in(listing.inner_tree, slate.photo) is none and listing.has_original(slate.photo)
  }

  if slates.any(slate => path_in(listing.inner_tree, slate.photo) is not none) {
    fail TreeIsPhotoFolder {}
  }

  for slate in slates {
    if not listing.has_original(slate.photo) {
      fail why_not_listed(listing, slate.photo).for_slate(slate.photo)
    }
  }
}

pub fn check_choices(
  photos: grants.Readable,
  choices: [Choice],
  listing: Listing,
  schedule: Schedule,
  tree: grants.Readable,
) -> List<CheckedChoice> {
  // No choice is dropped or made up, and each covers what it names.
  claim if succeeds {
    every choice in choices { result.any(item => item.choice == choice) }
  }

  claim if succeeds {
    every item in result {
      choices.has(item.choice)
        and item.reach.is_for(item.choice.covers)
        and item.reach.goes_forward()
        and schedule.windows.any(window => item.choice.fits(window.look))
    }
  }

  var checked = List<CheckedChoice>()
  for choice in in_order(choices) {
    if not choice.is_in(schedule) { fail InvalidChoice { choice, problem: :not_in_schedule } }
    reach = reach_of(photos, choice.covers, listing, tree) catch ChoiceProblem(problem) {
      fail InvalidChoice { choice, problem }
    }

    checked.push(CheckedChoice { choice, reach })
  }

  checked
}

fn reach_of(
  photos: grants.Readable,
  scope: Scope,
  listing: Listing,
  tree: grants.Readable,
) -> Reach {
  claim if succeeds { result.is_for(scope) and result.goes_forward() }

  match scope {
    :photo(path) => :photo(read_chosen(photos, path, listing, tree))
    :run(first_path, last_path) => {
      first = read_chosen(photos, first_path, listing, tree)
      last = read_chosen(photos, last_path, listing, tree)
      if camera_of(first_path) != camera_of(last_path) { fail ChoiceProblem.different_cameras }
      if last.captured < first.captured { fail ChoiceProblem.ends_before_start }
      :run(first, last)
    }
    :camera(camera) => {
      if not has_camera(photos, camera, tree) { fail ChoiceProblem.no_such_camera }
      :camera(camera)
    }
  }
}

fn read_chosen(
  photos: grants.Readable,
  path: Str,
  listing: Listing,
  tree: grants.Readable,
) -> Shot {
  claim if succeeds {
    last read(_, name) returned some(photo)
      and name == path
      and result.path == path
      and result.captured == photo.captured
  }

  named = read_named(photos, path) catch fault {
    fail (if fault is :not_listed { why_not_listed(listing, path) } else { fault }).for_choice(path)
  }

  if not listing.has_original(path) or named.route.goes_through(tree.stat(".")) {
    fail why_not_listed(listing, path).for_choice(path)
  }

  named.photo.shot(path, copy_name(path, named.photo.contents))
}

// It goes by the listing, since a disk that ignores case would find the folder by any spelling.
fn has_camera(photos: grants.Readable, camera: Str, tree: grants.Readable) -> Bool {
  if not photos.list_names(".").has(camera) { return false }
  stat = photos.stat(camera) catch e { fail Fault.unreadable(e).for_choice(camera) }
  stat?.kind == :folder and not is_hidden(camera) and not is_same(stat, tree.stat("."))
}
