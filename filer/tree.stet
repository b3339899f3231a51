// Checks and locks the caller's tree, and tells which of the files in it are the package's own.

import grants
import io
import ./copy_names
import ./lookups { route_to }
import ./names
import ./schedule { Schedule }

// The two folders overlap, so that originals would be taken for copies, or copies for originals.
pub data TreeIsPhotoFolder {}

TreeIsPhotoFolder is Shown {
  fn text(self) -> Text {
    "the tree can't be the photo folder, have a camera's slate photo in it, "
      + "or have a look's folder in the photo folder"
  }
}

// A copy that was saved among the originals would be taken for one by the next call. One that was
// saved through a link could be there too, or where the next call wouldn't find it.
pub fn check_looks(photos: grants.Readable, schedule: Schedule, tree: grants.Readable) {
  claim if succeeds {
    every window in schedule.windows { lookups.has_no_link(tree, window.look.folder()) }
  }

  for window in schedule.windows {
    route = route_to(tree, window.look.folder())
    if route.link() is some(path) { fail io.Error { path, reason: :link } }
    if route.goes_through(photos.stat(".")) { fail TreeIsPhotoFolder {} }
  }
}

// This empty file is never removed, or two calls could each lock a file of that name.
pub const lock_file = ".continuity.lock"

// Runs `work` as the tree's only filer, or fails with `:busy`. Two that overlapped wouldn't see
// each other's copies. The lock ends with the call, even if that crashes.
pub inline fn with_lock<T: Owned, E>(tree: grants.Writable, work: fn() -> T fails E | io.Error) -> T
    fails E | io.Error {
  tree.with_open(lock_file, durable: false, file => {
    file.lock(:exclusive)
    work()
  })
}

// Whether this path in the tree is the lock's, or is placed and named as a copy is.
pub fn is_own_file(path: Str) -> Bool {
  path == lock_file or (is_at_copy_depth(path) and copy_names.has_fingerprint(names.last_in(path)))
}

// A copy has a hidden name in its look's folder until it's whole.
pub fn may_be_draft(path: Str) -> Bool { is_at_copy_depth(path) and names.is_hidden(path) }

// A copy is at SCENE/CHARACTER/LOOK/FILE.
const folders_above_copy = 3

fn is_at_copy_depth(path: Str) -> Bool { path.count("/") == folders_above_copy }
