// The schedule says which look is being shot at any time.

import ./names { Name }

// One character's look in one scene.
pub data Look { scene: Text, character: Text, name: Text }

Look is Shown {
  fn text(self) -> Text { "scene {@scene}, {@character}, {@name}" }
}

// Where this look's photos go, relative to the top of the tree.
pub fn Look.folder(self) -> Text {
  claim names.is_safe_path(result, 3)

  "{Name(@scene).text}/{Name(@character).text}/{Name(@name).text}"
}

fn Look.folder_key(self) -> Text { names.path_key(@folder()) }

spec fn Look.clashes_with(self, other: Look) -> Bool {
  self != other and @folder_key() == other.folder_key()
}

// A look is shot from `start` up to, but not including, `end`. It may have several windows.
pub data Window { look: Look, start: Moment, end: Moment }

pub type Schedule { pub readonly windows: List<Window> }

pub type InvalidSchedule =
  // Most likely it runs past midnight, and its end was given the wrong date.
  | ends_before_start(Window)
  // Their photos would be mixed up, as those of the scenes "12/13" and "12_13" would.
  | same_folder(Look, Look)

InvalidSchedule is Shown {
  fn text(self) -> Text {
    match self {
      :ends_before_start(window) => "the window for {window.look} ends before it starts"
      :same_folder(first, second) => "\"{first}\" and \"{second}\" would share a folder"
    }
  }
}

// The windows may be in any order, and may overlap.
pub fn Schedule.new(windows: [Window]) -> Schedule fails InvalidSchedule {
  claim if succeeds { result.windows == windows }

  // It's refused just when a window runs backward, or two looks' photos would be mixed up.
  claim succeeds
    == (windows.all(window => window.start <= window.end) and every first in windows {
      every second in windows { not first.look.clashes_with(second.look) }
    })

  var owners = Map<Text, Look>()
  for index, window in windows {
    invariant every done in windows[..index] { owners.get(done.look.folder_key()) == done.look }
    invariant every key, look in owners {
      key == look.folder_key() and windows.any(done => done.look == look)
    }

    if window.end < window.start { fail :ends_before_start(window) }
    owner = owners.get_or_insert(window.look.folder_key(), window.look)
    if owner != window.look { fail :same_folder(owner, window.look) }
  }

  Schedule { windows: copy windows }
}

// Returns each look that has a window around this time, once.
pub fn Schedule.looks_at(self, at: Moment) -> List<Look> {
  claim every look in result { @is_shooting(look, at) }
  claim every window in @windows {
    if window.start <= at < window.end { result.has(window.look) }
  }

  claim every i in 0..result.size {
    every j in 0..i { result[i] != result[j] }
  }

  var looks = List<Look>()
  for window in @windows {
    if window.start <= at < window.end and not looks.has(window.look) { looks.push(window.look) }
  }

  looks
}

pub spec fn Schedule.is_shooting(self, look: Look, at: Moment) -> Bool {
  any window in @windows {
    window.look == look and window.start <= at and at < window.end
  }
}
