// Works out how far off each camera's clock is, and corrects its photos' times.

import time

// A photo of the slate, and the timecode that the slate shows in it. `photo` is its path in the
// photo folder, as in "A/DCIM/IMG_0001.JPG", and that also says which camera it's for.
pub data Slate { photo: Text, timecode: Moment }

// Each case holds the slate's photo.
pub type InvalidSlate =
  | no_camera(Text)
  | no_capture_time(Text)
  | second_for_camera(Text)
  // Its path has a link in it, or leads to a photo that isn't among its camera's.
  | not_listed(Text)

InvalidSlate is Shown {
  fn text(self) -> Text {
    match self {
      :no_camera(photo) => "the slate photo {photo} isn't in a camera's folder"
      :no_capture_time(photo) => "the slate photo {photo} has no capture time"
      :second_for_camera(photo) => "the slate photo {photo} is for a camera that already has one"
      :not_listed(photo) => "the slate photo {photo} is behind a link or a hidden folder, "
        + "or its camera's folder is spelled another way"
    }
  }
}

// What to add to each camera's clock, by the name of the camera's folder.
pub type Clocks { pub readonly offsets: Map<Text, Duration> = Map() }

pub fn Clocks.new() -> Clocks { Clocks {} }

// A photo's camera is the top folder in its path.
pub fn camera_of(photo: Str) -> Str? {
  claim (result is not none) == photo.bytes.has('/')
  claim if result is some(camera) {
    photo.starts_with(camera) and photo[camera.size] == '/' and not camera.bytes.has('/')
  }

  (folder, rest) = photo.cut('/')
  if rest is none { none } else { folder }
}

// Sets a camera's offset, from the time that its clock gave the slate's photo.
pub fn Clocks.add_slate(edit self, slate: Slate, captured: Moment) fails InvalidSlate {
  claim succeeds == (camera_of(slate.photo) is some(camera) and not (old @offsets).has(camera))
  claim if succeeds {
    @offset_for(slate.photo) is some(offset)
      and offset.micros() == slate.timecode.micros() - captured.micros()
  }

  claim every other: Text {
    camera_of(slate.photo) == other or @offsets.get(other) == (old @offsets).get(other)
  }

  camera = camera_of(slate.photo) else fail :no_camera(slate.photo)

  // Two slates would give two offsets, and nothing says which is right.
  if @offsets.has(camera) { fail :second_for_camera(slate.photo) }
  @offsets[camera] = slate.timecode - captured
}

// Returns none if this photo's camera has no slate.
pub fn Clocks.offset_for(self, photo: Str) -> Duration? {
  claim if camera_of(photo) is some(camera) {
    result == @offsets.get(camera)
  } else {
    result is none
  }

  @offsets.get(try camera_of(photo))
}

pub fn correct(captured: Moment, offset: Duration) -> Moment { captured + offset }

// However wrong a camera's clock is, a photo taken some time after the slate's is put exactly that
// long after the slate's timecode. A Moment's arithmetic clamps, but not for any four-digit year.
pub proof fn clock_error_cancels(timecode: Moment, slate_captured: Moment, captured: Moment) {
  require has_date(timecode), has_date(slate_captured), has_date(captured)

  claim correct(captured, timecode - slate_captured).micros() - timecode.micros()
    == captured.micros() - slate_captured.micros()
}

spec fn has_date(at: Moment) -> Bool {
  time.min_millis * 1000 <= at.micros() < (time.max_millis + 1) * 1000
}
