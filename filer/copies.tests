import file_details
import system { FakeDisk }

with Fs, Disk, FileInfo, FileControl = FakeDisk.new()

const look = Look { scene: "12/13", character: "Anna", name: ".." }

test "a copy is saved in its look's folder" {
  path = save_copy(grants.writable("tree"), look, Name("a.jpg"), "abc")
  expect path == "12_13/Anna/_./a.jpg"
  expect Fs.files.keys() == ["tree/{path}"] and Fs.files["tree/{path}"] == "abc"
}

test "a copy that someone has marked up isn't replaced" {
  Fs.write_file("tree/12_13/Anna/_./a.jpg", "abc, with notes")
  path = "12_13/Anna/_./a.jpg"
  expect save_copy(grants.writable("tree"), look, Name("a.jpg"), "abc") fails Reason.path_taken(
    path
  )
  expect Fs.files["tree/{path}"] == "abc, with notes"
}

test "a file that's already there counts as the copy only if every byte is the same" {
  found = each("", "ab", "abc", "abd", "xbc", "abcd")
  Fs.write_file("tree/12_13/Anna/_./a.jpg", found)
  saved = some(save_copy(grants.writable("tree"), look, Name("a.jpg"), "abc")) catch Reason(_) {
    none
  }

  expect (saved is not none) == (found == "abc")
}

test "a full disk is a failure, and leaves no part of a copy" {
  Fs.free_bytes = 2
  expect save_copy(grants.writable("tree"), look, Name("a.jpg"), "abc") fails io.Error {
    reason: :full,
    ..,
  }

  expect Fs.files.is_empty()
}

test "a folder that can't be written to is a failure" {
  io.make_folders("tree/12_13/Anna/_.")
  file_details.chmod("tree/12_13/Anna/_.", 0o555)
  expect save_copy(grants.writable("tree"), look, Name("a.jpg"), "abc") fails io.Error {
    reason: :denied,
    ..,
  }
}
