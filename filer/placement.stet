// Decides which look a photo belongs to.

import system
import ./choices { Choice }
import ./clocks { Clocks, correct }
import ./schedule { Look, Schedule }

// `captured` is by the camera's clock, and `corrected` is by the slate's. `choices` is those that
// counted for the photo.
pub data Placement { look: Look, captured: Moment, corrected: Moment, choices: List<Choice> = [] }

// Why a photo wasn't filed. Each Moment is its corrected time.
pub type Reason =
  // A link, a device, or a hidden folder such as a card's .Trashes.
  | not_opened
  | unreadable(system.FsError)
  // It isn't a photo in a known format, or it doesn't say when it was taken.
  | no_capture_time
  | no_slate
  | outside_windows(Moment)
  // A guess could put it under the wrong actor, so a person has to choose.
  | several_looks(Moment, List<Look>)
  // None of the looks that were being shot fits all of the choices that counted.
  | against_choices(Moment, List<Look>, List<Choice>)
  // An earlier call, with another slate, schedule or choice, left a copy at this path in the tree.
  | filed_elsewhere(Text)
  // Something else is at its copy's path: a folder, a link, or a copy that's damaged or edited. Or
  // what's there can't be read, and then it may be a good copy.
  | path_taken(Text)
  // The tree is inside the photo folder, and this file is in it, but isn't a copy in a look's
  // folder. It isn't filed, since it could be a renamed copy of any camera's photo.
  | in_tree

Reason is Shown {
  fn text(self) -> Text {
    match self {
      :not_opened => "links, devices and hidden folders aren't opened"
      :unreadable(why) => "it couldn't be read: {why}"
      :no_capture_time => "it has no capture time that could be read"
      :no_slate => "it isn't from a camera that has a slate"
      :outside_windows(at) => "no look was being shot at {at}"
      :several_looks(at, looks) => "at {at} it could be {looks.map(look => "{look}").join(" or ")}"
      :against_choices(at, looks, counted) => {
        shot = looks.map(look => "{look}").join(" or ")
        "at {at} it could only be {shot}, but {counted.map(choice => "{choice}").join(" and ")}"
      }
      :filed_elsewhere(path) => "it's already filed as {path}, by another slate, schedule or choice"
      :path_taken(path) => "its copy belongs at {path}, "
        + "but that path is taken by something that couldn't be confirmed as its copy"
      :in_tree => "it's in the tree, where nothing is taken for a camera's photo"
    }
  }
}

// `counted` is the choices that count for this photo.
pub fn place(
  photo: Str,
  captured: Moment,
  clocks: Clocks,
  schedule: Schedule,
  counted: [Choice] = [],
) -> Placement fails Reason {
  claim if succeeds {
    result.captured == captured
      and result.choices == counted
      and result.is_right(photo, clocks, schedule)
  }

  // A photo that fits exactly one look is never turned away.
  claim every look: Look {
    if clocks.offset_for(photo) is some(offset)
        and is_only_one_left(look, captured + offset, schedule, counted) {
      succeeds
    }
  }

  // Choices only change the answer if a look was being shot, and then it says just what they left.
  claim (fails Reason.no_slate) == (clocks.offset_for(photo) is none)
  claim if clocks.offset_for(photo) is some(offset) {
    (fails Reason.outside_windows(_)) == every window in schedule.windows {
      not schedule.is_shooting(window.look, captured + offset)
    }
  }

  claim if fails Reason.several_looks(at, listed) {
    listed.size > 1
      and every look: Look { listed.has(look) == is_left(look, at, schedule, counted) }
  }

  claim if fails Reason.against_choices(at, listed, given) {
    given == counted and not counted.is_empty() and every look: Look {
      listed.has(look) == schedule.is_shooting(look, at)
        and not is_left(look, at, schedule, counted)
    }
  }

  offset = clocks.offset_for(photo) else fail :no_slate
  corrected = correct(captured, offset)
  looks = schedule.looks_at(corrected)
  if looks.is_empty() { fail :outside_windows(corrected) }

  left = looks.filter(look => counted.all(choice => choice.fits(look)))
  if left.is_empty() { fail :against_choices(corrected, looks, copy counted) }
  if left.size > 1 { fail :several_looks(corrected, left) }
  Placement { look: left[0], captured, corrected, choices: copy counted }
}

// The time was corrected by this photo's own camera's offset, and leaves no other look.
pub spec fn Placement.is_right(self, photo: Str, clocks: Clocks, schedule: Schedule) -> Bool {
  clocks.offset_for(photo) is some(offset)
    and @corrected == @captured + offset
    and is_only_one_left(@look, @corrected, schedule, @choices)
}

// The look was being shot at this time, and fits every choice.
spec fn is_left(look: Look, at: Moment, schedule: Schedule, counted: [Choice]) -> Bool {
  schedule.is_shooting(look, at) and every choice in counted { choice.fits(look) }
}

spec fn is_only_one_left(look: Look, at: Moment, schedule: Schedule, counted: [Choice]) -> Bool {
  is_left(look, at, schedule, counted) and every window in schedule.windows {
    window.look == look or not is_left(window.look, at, schedule, counted)
  }
}
