// Reads the timecodes that people type in.

import time

// Frames in each second of timecode, which is 24 for 23.976 and 30 for 29.97.
pub type FrameRate = Int where it >= 1

// A timecode is only a time of day, so it takes a date and a frame rate to make it a Moment. No
// time zone is involved: the Moment is the one at which UTC shows what the set's clock does.
pub data ShootDay { date: time.Date, frame_rate: FrameRate }

pub data InvalidTimecode { typed: Text, frame_rate: FrameRate }

InvalidTimecode is Shown {
  fn text(self) -> Text {
    "\"{@typed}\" isn't a timecode of the form HH:MM:SS:FF at {@frame_rate} frames a second"
  }
}

// Returns the moment on this day at which the slate shows `typed`, as in "07:58:12:06".
// Drop-frame timecode, which has a semicolon before its frames, is read in the same way.
pub fn ShootDay.at(self, typed: Str) -> Moment fails InvalidTimecode {
  elapsed = since_midnight(typed.trim(), @frame_rate)
    else fail InvalidTimecode { typed, frame_rate: @frame_rate }
  @date.start_of_day() + elapsed
}

fn since_midnight(typed: [u8], frame_rate: FrameRate) -> Duration? {
  if typed.size != 11 or typed[8] is not (':' | ';') { return none }
  clock = try time.TimeOfDay.parse(typed[..8])
  frame = try u8.of(try typed[9..].parse_digits(10))
  if frame >= frame_rate { return none }
  Duration.from_ms(clock.ms_since_midnight()) + 1s * Int(frame) / frame_rate
}
