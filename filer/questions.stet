// Groups the photos that are left to decide, so that a person can work through them in batches.

import ./clocks { camera_of }
import ./schedule { Look }

// Photos that one camera took in a row, in that order, each of which could be any of these looks.
pub data Question { camera: Text, photos: List<Text>, looks: List<Look> }

// `capture_times` has every photo that has one, since any of them breaks a stretch. A camera has
// one offset, so they're in the same order as its corrected times.
pub fn find(capture_times: Map<Text, Moment>, undecided: Map<Text, List<Look>>) -> List<Question> {
  timeline = capture_times
    .filter_map((photo, captured) => {
      Taken { camera: try camera_of(photo), captured, photo, looks: undecided.get(photo) else [] }
    })
    .sorted_by(item => (item.camera[..], item.captured, item.photo[..]))

  // The same looks can come in another order, if one of them has several windows.
  stretches = timeline.chunks_by(item => (item.camera, Set.of(item.looks)))
  stretches.filter_map(stretch => {
    first = try stretch.first()
    if first.looks.is_empty() { return none }
    Question { camera: first.camera, photos: stretch.map(item => item.photo), looks: first.looks }
  })
}

// `looks` is empty unless the photo is left to decide.
data Taken { camera: Text, captured: Moment, photo: Text, looks: List<Look> }
