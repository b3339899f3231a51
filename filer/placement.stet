// Decides which look a photo belongs to.

import system
import ./clocks { Clocks, correct }
import ./schedule { Look, Schedule }

// `captured` is by the camera's clock, and `corrected` is by the slate's.
pub data Placement { look: Look, captured: Moment, corrected: Moment }

// Why a photo wasn't filed. Each Moment is its corrected time.
pub type Reason =
  // A link, a device, or a hidden folder such as a card's .Trashes.
  | not_opened
  | unreadable(system.FsError)
  // It isn't a photo in a known format, or it doesn't say when it was taken.
  | no_capture_time
  | no_slate
  | outside_windows(Moment)
  // A guess could put it under the wrong actor, so a person has to choose.
  | several_looks(Moment, List<Look>)
  // An earlier call, with another slate or schedule, left a copy at this path in the tree.
  | filed_elsewhere(Text)
  // Something else is at its copy's path: a folder, a link, or a copy that's damaged or edited.
  | path_taken(Text)
  // The tree is inside the photo folder, and this file is in it, but isn't a copy in a look's
  // folder. It isn't filed, since it could be a renamed copy of any camera's photo.
  | in_tree

Reason is Shown {
  fn text(self) -> Text {
    match self {
      :not_opened => "links, devices and hidden folders aren't opened"
      :unreadable(why) => "it couldn't be read: {why}"
      :no_capture_time => "it has no capture time that could be read"
      :no_slate => "it isn't from a camera that has a slate"
      :outside_windows(at) => "no look was being shot at {at}"
      :several_looks(at, looks) => "at {at} it could be {looks.map(look => "{look}").join(" or ")}"
      :filed_elsewhere(path) => "it's already filed as {path}, by another slate or schedule"
      :path_taken(path) => "its copy belongs at {path}, but what's there isn't an exact copy"
      :in_tree => "it's in the tree, where nothing is taken for a camera's photo"
    }
  }
}

pub fn place(photo: Str, captured: Moment, clocks: Clocks, schedule: Schedule) -> Placement
    fails Reason {
  claim if succeeds {
    result.captured == captured and result.is_right(photo, clocks, schedule)
  }

  // A photo that fits exactly one look is never turned away.
  claim every look: Look {
    if clocks.offset_for(photo) is some(offset)
        and schedule.is_only_shooting(look, captured + offset) {
      succeeds
    }
  }

  offset = clocks.offset_for(photo) else fail :no_slate
  corrected = correct(captured, offset)
  looks = schedule.looks_at(corrected)
  if looks.is_empty() { fail :outside_windows(corrected) }
  if looks.size > 1 { fail :several_looks(corrected, looks) }
  Placement { look: looks[0], captured, corrected }
}

// The time was corrected by this photo's own camera's offset, and is in no other look's window.
pub spec fn Placement.is_right(self, photo: Str, clocks: Clocks, schedule: Schedule) -> Bool {
  clocks.offset_for(photo) is some(offset)
    and @corrected == @captured + offset
    and schedule.is_only_shooting(@look, @corrected)
}
