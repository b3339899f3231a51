// The demo's shoot, for tests to file on the stand-in disk. Its photo folder is shoot/cards.

import continuity { Look, Slate, StandInCamera, Window }
import ./helpers { Shoot, at }

with continuity

const cards = embed "../demo/shoot/cards/"

pub const camera_a = StandInCamera { name: "A", clock_error: 3607s, photo_folder: "shoot/cards" }

// The copies that the shoot gets with no choices, sorted by path.
pub const usual_three: List<Text> = [
  "12/Anna/Dry/2027-01-07_09-14-33_A_IMG_0002_66e5f92cb2b9.JPG",
  "13_14/Anna/After the rain/2027-01-07_10-01-30_B_DSC_0102_2fb53d479664.JPG",
  "13_14/Ben/Suit/2027-01-07_12-24-45_B_DSC_0103_148dff42ff81.JPG",
]

pub fn unload_cards() -> Shoot {
  for (name, contents) in cards { Fs.write_file("shoot/cards/{name}", contents) }
  dry = Look { scene: "12", character: "Anna", name: "Dry" }
  rain = Look { scene: "13/14", character: "Anna", name: "After the rain" }
  suit = Look { scene: "13/14", character: "Ben", name: "Suit" }
  Shoot {
    slates: [
      Slate { photo: "A/IMG_0001.JPG", timecode: at("07:58:12.25") },
      Slate { photo: "B/DSC_0101.JPG", timecode: at("07:59:03.5") },
    ],
    windows: [
      Window { look: dry, start: at("09:00"), end: at("10:00") },
      Window { look: rain, start: at("10:00"), end: at("12:00") },
      Window { look: suit, start: at("11:30"), end: at("13:00") },
    ],
    cards: "shoot/cards",
  }
}
