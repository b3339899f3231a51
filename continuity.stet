// Files continuity photos under scene, character and look. Start with `file_photos`.

pub module

// Cards get damaged, and one bad file mustn't take the importer down.
must only panic explicitly

import grants
import io
import ./filer/choices as choosing
import ./filer/clocks
import ./filer/copies as copying { Copies }
import ./filer/copy_names { copy_name, copy_path, timed_name }
import ./filer/lookups
import ./filer/named_photos
import ./filer/names
import ./filer/photo_folder
import ./filer/placement
import ./filer/questions
import ./filer/schedule as schedules
import ./filer/timecode
import ./filer/tree as trees

pub type FrameRate = timecode.FrameRate
pub type ShootDay = timecode.ShootDay
pub type InvalidTimecode = timecode.InvalidTimecode

pub type Look = schedules.Look
pub type Window = schedules.Window
pub type Schedule = schedules.Schedule
pub type InvalidSchedule = schedules.InvalidSchedule

pub type Slate = clocks.Slate
pub type InvalidSlate = clocks.InvalidSlate
pub type Clocks = clocks.Clocks

pub type Choice = choosing.Choice
pub type Scope = choosing.Scope
pub type Who = choosing.Who
pub type InvalidChoice = choosing.InvalidChoice
pub type ChoiceProblem = choosing.ChoiceProblem

pub type Placement = placement.Placement
pub type Reason = placement.Reason
pub type Question = questions.Question
pub type TreeIsPhotoFolder = trees.TreeIsPhotoFolder

// `photo` is a path in the photo folder, and `filed_as` is its copy's path in the tree.
pub data Filed { photo: Text, filed_as: Text, placement: Placement }
pub data Unmatched { photo: Text, reason: Reason }

// Each file in the photo folder is in `filed` or `unmatched`, which are sorted by path. `questions`
// groups those that are unmatched for several looks, and is sorted by camera and then by time.
pub data Report {
  clocks: Clocks,
  filed: List<Filed>,
  unmatched: List<Unmatched>,
  questions: List<Question> = [],
}

// The looks that each photo is unmatched between.
fn Report.undecided(self) -> Map<Text, List<Look>> {
  var looks_by_photo = Map<Text, List<Look>>()
  for item in @unmatched {
    if item.reason is :several_looks(_, looks) { looks_by_photo[item.photo] = looks }
  }

  looks_by_photo
}

spec fn Report.mentions(self, photo: Text) -> Int {
  @filed.count(item => item.photo == photo) + @unmatched.count(item => item.photo == photo)
}

spec fn Filed.is_chosen_by(self, shot: choosing.Shot, counted: [Choice]) -> Bool {
  shot.path == @photo and shot.captured == @placement.captured and @placement.choices == counted
}

// The lock lasts until its file is closed.
spec fn holds_lock() -> Bool {
  last grants.File.lock(_, mode) returned _
    and mode == :exclusive
    and grants.Writable.with_open never returned _
    and grants.Writable.with_open never failed _
}

// Copies each photo into `tree`, under the look that was being shot when it was taken. `photos` has
// a folder for each camera, and `slates` has a slate for each. `choices` say who is in the photos
// of a shared setup. Like slates, they have to be given on each call. A new copy's name starts with
// its corrected time.
//
// A bad slate or choice is refused before anything is written. So is a tree in which a look's
// folder, or one above it, is a link, with an `io.Error` whose reason is `:link`.
//
// If a copy can't be saved, the call fails, and keeps the copies that it has made. Calling it again
// finishes the job. But if something else has a copy's path, or what's there can't be read, only
// that photo is held back, and it's listed as unmatched.
//
// While one call is filing into a tree, another fails with an `io.Error` whose reason is `:busy`.
pub fn file_photos(
  photos: grants.Readable,
  slates: [Slate],
  schedule: Schedule,
  tree: grants.Writable,
  choices: [Choice] = [],
) -> Report fails InvalidSlate | InvalidChoice | TreeIsPhotoFolder | io.Error uses files {
  // Each slate's camera has the offset that its slate gives.
  claim if succeeds {
    every slate in slates {
      any photo_folder.read(_, path) returned some(photo) {
        path == slate.photo and result.clocks.offset_for(path) == slate.timecode - photo.captured
      }
    }
  }

  // A camera only has an offset if it has a slate, and that's one of its own photos.
  claim if succeeds {
    every camera, _ in result.clocks.offsets {
      slates.any(slate => clocks.camera_of(slate.photo) == camera)
    }
  }

  claim if succeeds {
    any photo_folder.list(_, _) returned listing {
      every slate in slates {
        listing.entries.any(entry => entry.is_original(photo_folder.listed_as(slate.photo)))
      }
    }
  }

  claim if succeeds {
    every item in result.filed { item.placement.is_right(item.photo, result.clocks, schedule) }
  }

  // A photo is filed by just the choices that count for it, out of all that were given.
  claim if succeeds {
    any named_photos.check_choices(_, given, _, _, _) returned checked {
      given == choices and every item in result.filed {
        any choosing.counted_for(shot, among) returned counted {
          among == checked and item.is_chosen_by(shot, counted)
        }
      }
    }
  }

  // Whatever else is said, a photo is never filed under someone else than a person said it shows.
  claim if succeeds {
    every item in result.filed {
      every choice in choices {
        if choice.covers == :photo(item.photo) { choice.fits(item.placement.look) }
      }
    }
  }

  // No photo is dropped, or both filed and unmatched, or reported twice.
  claim if succeeds {
    any photo_folder.list(_, _) returned listing {
      every photo: Text {
        result.mentions(photo) == listing.entries.count(entry => entry.name == photo)
      }
    }
  }

  // Each line of the report is what `file_photo` said of that file, and nothing else saves a copy.
  claim if succeeds {
    every item in result.filed { file_photo returned item }
  }

  claim if succeeds {
    every item in result.unmatched {
      any file_photo(_, entry, _, _, _, _) failed Reason(reason) {
        item.photo == entry.name and item.reason == reason
      }
    }
  }

  claim never uses grants.Writable.save_new except [file_photo]

  // A copy is only ever saved under a look that a photo was placed in, with its corrected time.
  claim before grants.Writable.save_new(_, path, _) {
    last placement.place(_, _, _, _, _) returned placed
      and last copy_name(_, _) returned name
      and path == copy_path(placed.look, timed_name(placed.corrected, name))
  }

  // Besides the tree itself, the only folders that are made are those of such a look.
  claim before grants.Writable.make_folders(_, folder, _) {
    folder == "."
      or (last placement.place(_, _, _, _, _) returned placed and folder == placed.look.folder())
  }

  // Whatever the schedule and the cards say, no name adds a level or leads out of its folder.
  claim before grants.Writable.save_new(_, path, _) { names.is_safe_path(path, 4) }
  claim before grants.Writable.make_folders(_, folder, _) {
    folder == "." or names.is_safe_path(folder, 3)
  }

  // No copy is saved through a link, and nothing is written if any look's would be.
  claim before grants.Writable.make_folders(_, _, _) {
    every window in schedule.windows { lookups.has_no_link(tree.readable, window.look.folder()) }
  }

  claim before grants.Writable.save_new(_, _, _) {
    last placement.place(_, _, _, _, _) returned placed
      and lookups.has_no_link(tree.readable, placed.look.folder())
  }

  // Nothing is written until the slates, the choices and the photo folder have been accepted.
  claim before grants.Writable.make_folders(_, _, _) {
    named_photos.read_clocks returned _
      and photo_folder.list returned _
      and named_photos.check_slates returned _
      and trees.check_looks returned _
      and named_photos.check_choices returned _
  }

  // A slate's or a choice's photo, which is read before the lock is taken, isn't read through a
  // link.
  claim before photo_folder.read(top, path) { holds_lock() or lookups.has_no_link(top, path) }

  // No file is read whole if it's larger than a photo can be, on a card or in the tree.
  claim before grants.Readable.read(_, _, max_bytes) { max_bytes <= 4 * 1024 * 1024 * 1024 }

  // Nothing is replaced, renamed or removed.
  claim never uses files except [
    files.read,
    grants.Writable.make_folders,
    grants.Writable.save_new,
    grants.Writable.sync_parent,
    grants.Writable.with_open,
    grants.File.lock,
  ]

  // The tree is only searched and added to while no other call can do so.
  claim before Copies.find(_, _) { holds_lock() }
  claim before Copies.keep_or_save(_, _, _, _, _, _) { holds_lock() }
  claim before grants.Writable.save_new(_, _, _) { holds_lock() }
  claim before grants.Writable.with_open(_, name, _, _) {
    name == trees.lock_file and grants.Writable.with_open never called
  }

  cameras = named_photos.read_clocks(photos, slates)
  listing = photo_folder.list(photos, tree.readable)
  named_photos.check_slates(slates, listing)
  trees.check_looks(photos, schedule, tree.readable)
  checked = named_photos.check_choices(photos, choices, listing, schedule, tree.readable)
  criteria = Criteria { cameras, schedule, choices: checked }

  tree.make_folders(".")
  trees.with_lock(tree, () => {
    entries = listing.entries_without_drafts(photos, tree.readable)
    var copies = Copies.find(tree.readable, photos.stat("."))
    var capture_times = Map<Text, Moment>()

    var report = Report { clocks: cameras, filed: [], unmatched: [] }
    for index, entry in entries {
      invariant every photo: Text {
        report.mentions(photo) == entries[..index].count(done => done.name == photo)
      }

      filed = file_photo(
        photos,
        entry,
        criteria,
        tree,
        edit copies,
        edit capture_times,
      ) catch Reason(reason) {
        report.unmatched.push(Unmatched { photo: entry.name, reason })
        continue
      }

      report.filed.push(filed)
    }

    report.questions = questions.find(capture_times, report.undecided())
    report
  })
}

// All that decides which look a photo belongs to.
data Criteria { cameras: Clocks, schedule: read Schedule, choices: List<choosing.CheckedChoice> }

spec fn is_shot_of(shot: choosing.Shot, path: Str, name: names.Name) -> Bool {
  shot.path == path and shot.copy_key == names.path_key(name.text)
}

// Something was found at this path, or it couldn't be looked up.
spec fn is_taken(path: Str) -> Bool {
  grants.Readable.stat(name: path) returned some(_) or grants.Readable.stat(name: path) failed _
}

// Files one photo, or fails with the `Reason` that it's unmatched.
fn file_photo(
  photos: grants.Readable,
  entry: photo_folder.Entry,
  criteria: Criteria,
  tree: grants.Writable,
  edit copies: Copies,
  edit capture_times: Map<Text, Moment>,  // This photo's is added, even if it's then turned away.
) -> Filed {
  claim if succeeds {
    result.photo == entry.name
      and result.placement.is_right(entry.name, criteria.cameras, criteria.schedule)
  }

  claim if succeeds {
    last choosing.counted_for(shot, among) returned counted
      and among == criteria.choices
      and result.is_chosen_by(shot, counted)
  }

  claim if succeeds {
    every item in criteria.choices {
      if item.reach.is_for(:photo(entry.name)) { item.choice.fits(result.placement.look) }
    }
  }

  // Choices reach a photo in no other way, so one that none covers is placed as it is without any.
  claim before placement.place(_, _, _, _, given) {
    last choosing.counted_for(shot, among) returned counted
      and shot.path == entry.name
      and among == criteria.choices
      and given == counted
  }

  // The time that was judged and the bytes that are saved both come from this photo.
  claim before grants.Writable.save_new(_, _, contents) {
    last photo_folder.read(_, path) returned some(photo)
      and last placement.place(_, _, _, _, _) returned placed
      and path == entry.name
      and placed.captured == photo.captured
      and contents == photo.contents
  }

  // So does its path, by whose name a later call finds it.
  claim before grants.Writable.save_new(_, saved_as, contents) {
    last copy_name(path, named) returned name
      and last placement.place(_, _, _, _, _) returned placed
      and path == entry.name
      and named == contents
      and saved_as == copy_path(placed.look, timed_name(placed.corrected, name))
      and names.is_safe_path(saved_as, 4)
      and criteria.schedule.is_shooting(placed.look, placed.corrected)
  }

  // A photo is only called filed if its own bytes were saved at that path, or were read from there.
  claim if succeeds {
    any photo_folder.read(_, original) returned some(photo) {
      original == entry.name
        and result.placement.captured == photo.captured
        and (grants.Writable.save_new(name: result.filed_as, data: photo.contents) returned _
          or any grants.Readable.read(handle, path, _) returned found {
            identical(handle, tree.readable) and path == result.filed_as and found == photo.contents
          })
    }
  }

  // It's in its look's folder, under its own name or the one that its copy was found to have.
  claim if succeeds {
    last copy_name(path, _) returned name
      and last Copies.expected_name(_, _, _, _, _, _) returned expected
      and path == entry.name
      and (result.filed_as == copy_path(result.placement.look, expected)
        or result.filed_as
          == copy_path(result.placement.look, timed_name(result.placement.corrected, name)))
  }

  claim if fails Reason(_) { grants.Writable.save_new never returned _ }
  claim if succeeds {
    last placement.place(_, _, _, _, _) returned placed and result.placement == placed
  }

  // A photo gets one copy at most, and none if it had one.
  claim grants.Writable.save_new.calls.size <= 1
  claim before grants.Writable.save_new(_, _, _) {
    last choosing.counted_for(shot, _) returned _
      and last copy_name(_, _) returned name
      and is_shot_of(shot, entry.name, name)
      and (old copies).path_of(shot, name) is none
  }

  // Saving writes the whole photo before it tries the name, so it's only done where there's
  // nothing.
  claim before grants.Writable.save_new(_, path, _) {
    last grants.Readable.stat(_, seen) returned none and seen == path
  }

  // A file is never turned away without a cause.
  claim if fails Reason(_) {
    entry.ruled_out is not none
      or photo_folder.read failed _
      or photo_folder.read returned none
      or placement.place failed _
      or (last choosing.counted_for(shot, _) returned _
        and last copy_name(_, _) returned name
        and is_shot_of(shot, entry.name, name)
        and (old copies).path_of(shot, name) is not none)
      or (last placement.place(_, _, _, _, _) returned placed
        and last Copies.expected_name(_, _, _, _, _, _) returned found
        and is_taken(copy_path(placed.look, found)))
      or (last placement.place(_, _, _, _, _) returned placed
        and last timed_name(_, _) returned timed
        and is_taken(copy_path(placed.look, timed)))
  }

  // Nor is it called unreadable because the call ran out of time.
  claim if entry.ruled_out is none { never (fails Reason.unreadable(:canceled | :busy)) }

  // A file that can't be read, on a card or in the tree, turns away its photo and not the call.
  claim every grants.Readable.read(_, _, _) failed error {
    (fails Reason(_)) == (error.reason is not :canceled | :busy)
  }

  if entry.ruled_out is some(reason) { fail reason }
  found = photo_folder.read(photos, entry.name) catch e {
    // One damaged file shouldn't hold up the rest.
    if lookups.is_canceled_or_busy(e) { fail e }
    fail Reason.unreadable(e.reason)
  }

  photo = found else fail Reason.no_capture_time
  capture_times[entry.name] = photo.captured
  name = copy_name(entry.name, photo.contents)
  shot = photo.shot(entry.name, name)
  counted = choosing.counted_for(shot, criteria.choices)

  // An earlier copy that this call disagrees with may be misfiled, or may be from another day's
  // schedule. So it's reported, and left where it is.
  placed = placement.place(
    entry.name, photo.captured, criteria.cameras, criteria.schedule, counted,
  ) catch reason {
    fail copies.path_of(shot, name).map(path => Reason.filed_elsewhere(path)) else reason
  }

  filed_as = copies.keep_or_save(tree, shot, name, photo.contents, placed)
  Filed { photo: entry.name, filed_as, placement: placed }
}
