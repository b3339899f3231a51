// A morning on which Anna and Ben share a setup from 09:00 to 10:00. Its photo folder is cards.

import continuity { Choice, Look, Scope, StandInCamera, Window }
import ./helpers { Shoot, at }

with continuity

pub const dry = Look { scene: "12", character: "Anna", name: "Dry" }
pub const suit = Look { scene: "12", character: "Ben", name: "Suit" }
pub const wet = Look { scene: "12", character: "Anna", name: "Wet" }
pub const gown = Look { scene: "14", character: "Anna", name: "Gown" }

pub const camera_a = StandInCamera { name: "A", clock_error: -45m }
pub const camera_b = StandInCamera { name: "B", clock_error: 2h }

pub const windows: List<Window> = [
  Window { look: dry, start: at("09:00"), end: at("10:00") },
  Window { look: suit, start: at("09:00"), end: at("10:00") },
  Window { look: wet, start: at("09:45"), end: at("10:00") },
  Window { look: gown, start: at("11:00"), end: at("12:00") },
]

pub fn shoot_together() -> Shoot {
  _ = camera_a.photograph("9998.JPG", at("09:05"))
  _ = camera_a.photograph("9999.JPG", at("09:06"))
  _ = camera_a.photograph("0001.JPG", at("09:07"))
  _ = camera_a.photograph("0002.JPG", at("09:50"))
  _ = camera_a.photograph("0003.JPG", at("10:00"))
  _ = camera_a.photograph("0004.JPG", at("11:30"))
  _ = camera_b.photograph("1.JPG", at("09:06"))
  _ = camera_b.photograph("2.JPG", at("11:10"))
  slates = [camera_a, camera_b].map(camera => camera.photograph_slate("s.JPG", at("08:00")))
  Shoot { slates, windows }
}

pub fn anna(covers: Scope) -> Choice { Choice { covers, who: :character("Anna") } }
pub fn ben(covers: Scope) -> Choice { Choice { covers, who: :character("Ben") } }
