// Makes a call on the stand-in disk, and looks at what it did.

import continuity { Choice, Look, Reason, Report, Schedule, Slate, Window }
import grants
import time

with continuity

// A time in January 2027, such as "09:00", "09:00:30" or "09:00:30.25".
pub fn at(clock: Str, day: Int = 7) -> Moment {
  seconds = if clock.count(":") == 1 { ":00" } else { "" }
  time.parse("2027-01-{day.zero_pad(2)}T{clock}{seconds}Z") else panic("that's a time")
}

// `cards` is its photo folder.
pub data Shoot { slates: List<Slate>, windows: List<Window>, cards: Path = "cards" }

pub fn Shoot.file(self, choices: [Choice] = [], tree: Path = "tree") -> Report {
  photos = grants.readable(@cards)
  continuity.file_photos(photos, @slates, Schedule(@windows), grants.writable(tree), choices)
}

// The same shoot, with this path given as its first slate's photo.
pub fn Shoot.with_slate(self, photo: Str) -> Shoot {
  Shoot { ..self, slates: [Slate { ..@slates[0], photo }].list() + @slates[1..] }
}

// The same shoot, with each slate's timecode typed in this much too late.
pub fn Shoot.with_slate_error(self, error: Duration) -> Shoot {
  slates = @slates.map(slate => Slate { ..slate, timecode: slate.timecode + error })
  Shoot { ..self, slates }
}

// The same shoot, with just this look, which is shot from 09:00 to 10:00.
pub fn Shoot.with_only_look(self, look: Look) -> Shoot {
  Shoot { ..self, windows: [Window { look, start: at("09:00"), end: at("10:00") }] }
}

pub fn filed_paths(report: Report) -> List<Text> { report.filed.map(item => item.filed_as) }

// Returns none if the photo isn't unmatched.
pub fn reason_for(report: Report, photo: Str) -> Reason? {
  lines = report.unmatched.filter(item => item.photo == photo)
  expect lines.size <= 1
  lines.first()?.reason
}

// Every file in the tree but the lock and a photo folder that's inside it, sorted by path.
pub fn copies_in(tree: Str) -> List<Text> {
  paths = Fs.files.keys().filter_map(path => path.strip_prefix("{tree}/").map(rest => "{rest}"))
  paths.filter(path => path != ".continuity.lock" and not path.starts_with("cards/")).sorted()
}

// The folder of each file in the tree that has this photo's bytes.
pub fn folders_with_copy(photo: Str) -> List<Text> {
  copies = copies_in("tree").filter(path => Fs.files["tree/{path}"] == Fs.files["cards/{photo}"])
  copies.map(path => "{path.cut_last('/').0}")
}

// Every name on the disk, with each file's bytes.
pub fn everything() -> (List<Text>, Map<Text, List<u8>>) {
  (grants.readable(".").walk(_ => true).map(entry => entry.name), Fs.files)
}
