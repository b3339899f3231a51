// Lets a person say who is in a photo, which a time alone can't tell when actors share a setup.

import system
import ./clocks { camera_of }
import ./schedule { Look, Schedule }

// A name has to be spelled exactly as it is in the schedule.
pub type Who = character(Text) | look(Look)

// A photo is named by its path in the photo folder, and a camera by its folder.
pub type Scope =
  | photo(Text)
  // Every photo that their camera captured from the first's time to the last's, both included.
  | run(Text, Text)
  | camera(Text)

pub data Choice { covers: Scope, who: Who }

Choice is Shown {
  fn text(self) -> Text {
    photos = match @covers {
      :photo(photo) => "the photo {photo}"
      :run(first, last) => "the run from {first} to {last}"
      :camera(camera) => "camera {camera}"
    }

    match @who {
      :character(character) => "{photos} is {character}"
      :look(look) => "{photos} is {look}"
    }
  }
}

// Each Text is the photo or the camera that's at fault.
pub type ChoiceProblem =
  | not_in_schedule
  | no_such_camera
  | unreadable(Text, system.FsError)
  | no_capture_time(Text)
  | no_camera(Text)
  // Its path has a link in it, or leads to a photo that isn't among its camera's.
  | not_listed(Text)
  | different_cameras
  | ends_before_start

pub data InvalidChoice { choice: Choice, problem: ChoiceProblem }

InvalidChoice is Shown {
  fn text(self) -> Text {
    why = match @problem {
      :not_in_schedule => "the schedule has no such character or look"
      :no_such_camera => "the photo folder has no such camera"
      :unreadable(photo, error) => "{photo} couldn't be read: {error}"
      :no_capture_time(photo) => "{photo} has no capture time"
      :no_camera(photo) => "{photo} isn't in a camera's folder"
      :not_listed(photo) => "{photo} is in the tree, or behind a link or a hidden folder, "
        + "or its camera's folder is spelled another way"
      :different_cameras => "its ends are from different cameras"
      :ends_before_start => "its last photo was captured before its first"
    }

    "the choice \"{@choice}\" is refused, since {why}"
  }
}

pub fn Choice.fits(self, look: Look) -> Bool {
  claim result == (@who == :look(look) or @who == :character(look.character))

  match @who {
    :character(character) => look.character == character
    :look(chosen) => look == chosen
  }
}

pub fn Choice.is_in(self, schedule: Schedule) -> Bool {
  schedule.windows.any(window => @fits(window.look))
}

// Sorts the choices and drops repeats, so that how they were given can't show in a report.
pub fn in_order(choices: [Choice]) -> List<Choice> {
  claim every choice: Choice { result.has(choice) == choices.has(choice) }

  Set.of(choices).keys().sorted_by(choice => choice.sort_key())
}

// No two different choices have the same key.
fn Choice.sort_key(self) -> (List<Text>, List<Text>) {
  photos: List<Text> = match @covers {
    :photo(photo) => ["photo", photo]
    :run(first, last) => ["run", first, last]
    :camera(camera) => ["camera", camera]
  }

  match @who {
    :character(character) => (photos, [character])
    :look(look) => (photos, [look.character, look.scene, look.name])
  }
}

// A photo, as the choices and the tree know it. `captured` is by its camera's clock.
pub data Shot { path: Text, copy_key: Text, captured: Moment }

// Identical files that share a copy are one photo. The path is for a file that's changed since the
// choice was checked, as it may while a card is being unloaded.
fn Shot.is_same_photo(self, other: Shot) -> Bool {
  @path == other.path or (@copy_key == other.copy_key and camera_of(@path) == camera_of(other.path))
}

// What a choice covers, once the photos that it names have been read.
pub type Reach = photo(Shot) | run(Shot, Shot) | camera(Text)

pub data CheckedChoice { choice: Choice, reach: Reach }

// It's of the same kind as this scope, and has the same photos or camera.
pub spec fn Reach.is_for(self, scope: Scope) -> Bool {
  match self {
    :photo(named) => scope == :photo(named.path)
    :run(first, last) => scope == :run(first.path, last.path)
    :camera(camera) => scope == :camera(camera)
  }
}

// If it's a run, it stays on one camera, and doesn't end before it starts.
pub spec fn Reach.goes_forward(self) -> Bool {
  :run(first, last) = self else return true
  camera_of(first.path) == camera_of(last.path) and first.captured <= last.captured
}

fn Reach.covers(self, shot: Shot) -> Bool {
  match self {
    :photo(named) => named.is_same_photo(shot)
    :run(first, last) => first.captured <= shot.captured <= last.captured
      and camera_of(first.path) == camera_of(shot.path)
    :camera(named) => camera_of(shot.path) == named
  }
}

table breadth(reach: Reach) -> Int {
  :photo(_)  => 1
  :run(_, _) => 2
  :camera(_) => 3
}

// Returns the choices that count for this photo, which are those of the narrowest kind to cover it.
pub fn counted_for(shot: Shot, choices: [CheckedChoice]) -> List<Choice> {
  claim every item in choices {
    if item.counts_for(shot, choices) { result.has(item.choice) }
  }

  claim every choice in result {
    any item in choices { item.choice == choice and item.counts_for(shot, choices) }
  }

  claim result.is_empty() == every item in choices { not item.is_about(shot) }

  covering = choices.filter(item => item.reach.covers(shot))
  narrowest = covering.map(item => breadth(item.reach)).min() else return []
  counted = covering.filter(item => breadth(item.reach) == narrowest)
  prove every item in counted { choices.has(item) and item.counts_for(shot, choices) }
  counted.map(item => item.choice)
}

pub spec fn CheckedChoice.is_about(self, shot: Shot) -> Bool {
  match @reach {
    :photo(named) => camera_of(named.path) == camera_of(shot.path)
      and (named.path == shot.path or named.copy_key == shot.copy_key)
    :run(first, last) => camera_of(first.path) == camera_of(shot.path)
      and not (shot.captured < first.captured or last.captured < shot.captured)
    :camera(camera) => camera_of(shot.path) == camera
  }
}

pub spec fn CheckedChoice.counts_for(self, shot: Shot, choices: [CheckedChoice]) -> Bool {
  @is_about(shot) and every other in choices {
    if other.is_about(shot) {
      match @reach {
        :photo(_) => true
        :run(_, _) => other.reach is not :photo(_)
        :camera(_) => other.reach is :camera(_)
      }
    }
  }
}
