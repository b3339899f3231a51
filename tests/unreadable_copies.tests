// Files in the tree that are at a copy's path, but can't be read.

import continuity
import file_details
import ./demo_shoot {
  at, camera_a, copies_in, file_into, filed_paths, reasons_for, unload_cards, usual_three,
}

with continuity

test "a file that can't be read at a copy's path holds back just that photo" {
  unload_cards()
  _ = file_into("tree")
  path: Path = "tree/12/Anna/Dry/2027-01-07_09-14-33_A_IMG_0002_66e5f92cb2b9.JPG"
  is_written_over = each(false, true)
  if is_written_over { Fs.write_file("tree/{usual_three[0]}", "marked up") }
  contents = Fs.files["tree/{usual_three[0]}"]
  file_details.chmod(path, 0)
  added = camera_a.photograph("IMG_0009.JPG", at("09:30:00:00"))

  report = file_into("tree")
  reasons = reasons_for(report, "A/IMG_0002.JPG")
  expect reasons == [:path_taken(usual_three[0])] and Fs.files["tree/{usual_three[0]}"] == contents
  expect "{reasons[0]}"
    == "its copy belongs at {usual_three[0]}, "
      + "but that path is taken by something that couldn't be confirmed as its copy"
  expect report.filed[0].photo == added and report.filed[0].filed_as.starts_with("12/Anna/Dry/")
  expect filed_paths(report)[1..] == usual_three[1..] and copies_in("tree").size == 4

  file_details.chmod(path, 0o600)
  expect filed_paths(file_into("tree")).has(usual_three[0]) == not is_written_over
}
