// The demo's shoot, for tests to file on the stand-in disk. Its photo folder is shoot/cards.

import continuity { Choice, Look, Reason, Report, Schedule, ShootDay, Slate, StandInCamera, Window }
import grants
import time

with continuity

const cards = embed "../demo/shoot/cards/"
const day = ShootDay { date: time.Date { year: 2027, month: 1, day: 7 }, frame_rate: 24 }

pub const camera_a = StandInCamera { name: "A", clock_error: 3607s, photo_folder: "shoot/cards" }

// The copies that the shoot gets with no choices, sorted by path.
pub const usual_three: List<Text> = [
  "12/Anna/Dry/2027-01-07_09-14-33_A_IMG_0002_66e5f92cb2b9.JPG",
  "13_14/Anna/After the rain/2027-01-07_10-01-30_B_DSC_0102_2fb53d479664.JPG",
  "13_14/Ben/Suit/2027-01-07_12-24-45_B_DSC_0103_148dff42ff81.JPG",
]

pub fn at(timecode: Str) -> Moment {
  day.at(timecode) catch _ { panic("that's a timecode") }
}

pub fn unload_cards() {
  for (name, contents) in cards { Fs.write_file("shoot/cards/{name}", contents) }
}

pub fn file_into(tree: Path, choices: [Choice] = [], slate_a: Str = "A/IMG_0001.JPG") -> Report {
  slates = [
    Slate { photo: slate_a, timecode: at("07:58:12:06") },
    Slate { photo: "B/DSC_0101.JPG", timecode: at("07:59:03:12") },
  ]
  dry = Look { scene: "12", character: "Anna", name: "Dry" }
  rain = Look { scene: "13/14", character: "Anna", name: "After the rain" }
  suit = Look { scene: "13/14", character: "Ben", name: "Suit" }
  schedule = Schedule([
    Window { look: dry, start: at("09:00:00:00"), end: at("10:00:00:00") },
    Window { look: rain, start: at("10:00:00:00"), end: at("12:00:00:00") },
    Window { look: suit, start: at("11:30:00:00"), end: at("13:00:00:00") },
  ])

  photos = grants.readable("shoot/cards")
  continuity.file_photos(photos, slates, schedule, grants.writable(tree), choices)
}

pub fn filed_paths(report: Report) -> List<Text> { report.filed.map(item => item.filed_as) }

pub fn reasons_for(report: Report, photo: Str) -> List<Reason> {
  report.unmatched.filter(item => item.photo == photo).map(item => item.reason)
}

// Every file in the tree but the lock and the originals, sorted by path.
pub fn copies_in(tree: Str) -> List<Text> {
  paths = Fs.files.keys().filter_map(path => path.strip_prefix("{tree}/").map(rest => "{rest}"))
  paths.filter(path => path != ".continuity.lock" and not path.starts_with("cards/")).sorted()
}
