import ./clocks { Slate }
import ./schedule { Window }

const anna = Look { scene: "12", character: "Anna", name: "Dry" }
const ben = Look { scene: "12", character: "Ben", name: "Suit" }

fn at(hour: Int) -> Moment { Moment.epoch() + 1h * hour }

// Camera A's clock is two hours fast. Anna is shot from 9 to 12, and Ben from 11 to 13.
fn place_at(photo: Str, captured: Moment) -> Placement {
  var cameras = Clocks()
  cameras.add_slate(Slate { photo: "A/1.JPG", timecode: at(8) }, at(10))
  windows = [
    Window { look: anna, start: at(9), end: at(12) },
    Window { look: ben, start: at(11), end: at(13) },
  ]
  place(photo, captured, cameras, Schedule(windows))
}

test "a photo is placed by its corrected time" {
  expect place_at("A/2.JPG", at(11)) == Placement { look: anna, captured: at(11), corrected: at(9) }
  expect place_at("A/2.JPG", at(14)).look == ben
}

test "a photo that doesn't fit exactly one look is turned away" {
  expect place_at("A/2.JPG", at(10)) fails Reason.outside_windows(at(8))
  expect place_at("A/2.JPG", at(13)) fails Reason.several_looks(at(11), [anna, ben])
  expect place_at("B/2.JPG", at(11)) fails Reason.no_slate
}
