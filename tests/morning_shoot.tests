// A morning with three looks, for tests that take their own photos. Its photo folder is cards.

import continuity { Filed, Look, Report, StandInCamera, Window }
import grants
import ./helpers { Shoot, at, copies_in, filed_paths }

with continuity

pub const dry = Look { scene: "12", character: "Anna", name: "Dry" }
pub const wet = Look { scene: "12/13", character: "Anna", name: "Wet" }
pub const suit = Look { scene: "12/13", character: "Ben", name: "Suit" }

pub const fast = StandInCamera { name: "A", clock_error: 1h + 7s }
pub const slow = StandInCamera { name: "B", clock_error: -24h * 9000 }

pub const morning_windows: List<Window> = [
  Window { look: dry, start: at("09:00"), end: at("10:00") },
  Window { look: wet, start: at("10:00"), end: at("12:00") },
  Window { look: suit, start: at("11:00"), end: at("13:00") },
]

// Each camera photographs the slate at 08:00, as slate.JPG.
pub fn start_morning(cameras: [StandInCamera] = [fast]) -> Shoot {
  slates = cameras.map(camera => camera.photograph_slate("slate.JPG", at("08:00")))
  Shoot { slates, windows: morning_windows }
}

// Two cameras each take a photo of two looks.
pub fn shoot_morning() -> Shoot {
  for camera in [fast, slow] {
    _ = camera.photograph("1.JPG", at("09:30"))
    _ = camera.photograph("2.JPG", at("10:30"))
  }

  start_morning([fast, slow])
}

// The tree has just the copies that the report gives, and each has its photo's bytes.
pub fn matches_tree(report: Report) -> Bool {
  copies_in("tree") == filed_paths(report).sorted()
    and report.filed.all(item => Fs.files["tree/{item.filed_as}"] == Fs.files["cards/{item.photo}"])
}

pub fn is_in_tree(item: Filed) -> Bool {
  grants.readable("tree").read(item.filed_as) == Fs.files["cards/{item.photo}"]
}

pub type Nudge = Int where -1 <= it <= 1

// A call's slate may be out by an hour or a minute, and its schedule may spell Anna's name either
// way.
pub data Call { hours_out: Nudge, minutes_out: Nudge, is_respelled: Bool }

pub fn Call.applied_to(self, shoot: Shoot) -> Shoot {
  character = if @is_respelled { "ANNA" } else { "Anna" }
  Shoot {
    ..shoot.with_slate_error(1h * @hours_out + 1m * @minutes_out),
    windows: [
      Window { look: Look { ..dry, character }, start: at("09:00"), end: at("10:00") },
      Window { look: Look { ..wet, character }, start: at("10:00"), end: at("12:00") },
    ],
  }
}
