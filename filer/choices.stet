// Lets a person say who is in a photo, which a time alone can't tell when actors share a setup.

import ./clocks { camera_of }
import ./schedule { Look, Schedule }

// A name has to be spelled exactly as it is in the schedule.
pub type Who = character(Text) | look(Look)

// A camera is named by its folder.
pub type Scope = camera(Text)

pub data Choice { covers: Scope, who: Who }

Choice is Shown {
  fn text(self) -> Text {
    photos = match @covers {
      :camera(camera) => "camera {camera}"
    }

    match @who {
      :character(character) => "{photos} is {character}"
      :look(look) => "{photos} is {look}"
    }
  }
}

pub type ChoiceProblem = not_in_schedule | no_such_camera

pub data InvalidChoice { choice: Choice, problem: ChoiceProblem }

InvalidChoice is Shown {
  fn text(self) -> Text {
    why = match @problem {
      :not_in_schedule => "the schedule has no such character or look"
      :no_such_camera => "the photo folder has no such camera"
    }

    "the choice \"{@choice}\" is refused, since {why}"
  }
}

pub fn Choice.fits(self, look: Look) -> Bool {
  claim result == (@who == :look(look) or @who == :character(look.character))

  match @who {
    :character(character) => look.character == character
    :look(chosen) => look == chosen
  }
}

pub fn Choice.is_in(self, schedule: Schedule) -> Bool {
  schedule.windows.any(window => @fits(window.look))
}

// Sorts the choices and drops repeats, so that how they were given can't show in a report.
pub fn in_order(choices: [Choice]) -> List<Choice> {
  claim every choice: Choice { result.has(choice) == choices.has(choice) }

  Set.of(choices).keys().sorted_by(choice => choice.sort_key())
}

// No two different choices have the same key.
fn Choice.sort_key(self) -> (List<Text>, List<Text>) {
  photos: List<Text> = match @covers {
    :camera(camera) => ["camera", camera]
  }

  match @who {
    :character(character) => (photos, [character])
    :look(look) => (photos, [look.character, look.scene, look.name])
  }
}

// Returns the choices that count for this photo.
pub fn counted_for(photo: Str, choices: [Choice]) -> List<Choice> {
  choices.filter(choice => choice.covers is :camera(camera) and camera_of(photo) == camera)
}
