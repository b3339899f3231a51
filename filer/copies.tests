import file_details
import system { FakeDisk }

with Fs, Disk, FileInfo, FileControl = FakeDisk.new()

const look = Look { scene: "12/13", character: "Anna", name: ".." }
const copy_at = "12_13/Anna/_./1970-01-01_00-00-00_a.jpg"

// Files the bytes "abc" as a call would that has found no earlier copy.
fn file_abc() -> Text {
  var copies = Copies { earlier: Index {} }
  placed = Placement { look, captured: Moment.epoch(), corrected: Moment.epoch() }
  shot = Shot { path: "A/a.jpg", copy_key: "a.jpg", captured: placed.captured }
  copies.keep_or_save(grants.writable("tree"), shot, Name("a.jpg"), "abc", placed)
}

test "a copy is saved in its look's folder" {
  expect file_abc() == copy_at
  expect Fs.files.keys() == ["tree/{copy_at}"] and Fs.files["tree/{copy_at}"] == "abc"
}

test "a copy that someone has marked up isn't replaced" {
  Fs.write_file("tree/{copy_at}", "abc, with notes")
  expect file_abc() fails Reason.path_taken(copy_at)
  expect Fs.files["tree/{copy_at}"] == "abc, with notes"
}

test "a file that's already there counts as the copy only if every byte is the same" {
  found = each("", "ab", "abc", "abd", "xbc", "abcd")
  Fs.write_file("tree/{copy_at}", found)
  saved = some(file_abc()) catch Reason(_) { none }

  expect (saved is not none) == (found == "abc")
}

test "a full disk is a failure, and leaves no part of a copy" {
  Fs.free_bytes = 2
  expect file_abc() fails io.Error { reason: :full, .. }

  expect Fs.files.is_empty()
}

test "a folder that can't be written to is a failure" {
  io.make_folders("tree/12_13/Anna/_.")
  file_details.chmod("tree/12_13/Anna/_.", 0o555)
  expect file_abc() fails io.Error { reason: :denied, .. }
}
