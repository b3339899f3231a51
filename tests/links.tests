// Links among the photos and in the tree.

import continuity { Choice, InvalidChoice, InvalidSlate, Scope }
import file_details
import io
import ./demo_shoot { copies_in, file_into, filed_paths, reasons_for, unload_cards, usual_three }

with continuity

test "a slate that's a link is refused, though a file beside it has its name in another case" {
  unload_cards()
  io.rename("shoot/cards/A/IMG_0001.JPG", "shoot/cards/A/img_0001.jpg")
  file_details.make_symlink("../B/DSC_0101.JPG", "shoot/cards/A/IMG_0001.JPG")
  expect file_into("tree") fails InvalidSlate.not_listed("A/IMG_0001.JPG")
  expect not Fs.is_folder("tree")

  report = file_into("tree", slate_a: "A/img_0001.jpg")
  expect report.clocks.offsets["A"] == -3607s
  expect filed_paths(report) == usual_three and copies_in("tree") == usual_three
  expect reasons_for(report, "A/IMG_0001.JPG") == [:not_opened]
}

test "so is a choice that names such a link" {
  unload_cards()
  io.rename("shoot/cards/A/IMG_0003.JPG", "shoot/cards/A/img_0003.jpg")
  file_details.make_symlink("../B/DSC_0102.JPG", "shoot/cards/A/IMG_0003.JPG")
  link = "A/IMG_0003.JPG"
  choice = Choice {
    covers: each(Scope.photo(link), :run("A/IMG_0002.JPG", link)),
    who: :character("Ben"),
  }

  expect file_into("tree", [choice]) fails InvalidChoice { choice, problem: :not_listed(link) }
  expect not Fs.is_folder("tree")
}
