// Which slates and choices are refused, and why.

import continuity { Choice, ChoiceProblem, InvalidChoice, InvalidSlate, Look, Scope, Slate }
import file_details
import io
import ./demo_shoot { unload_cards }
import ./helpers { Shoot, at, copies_in, everything }
import ./morning_shoot { fast, shoot_morning, start_morning }
import ./shared_shoot { anna, ben, camera_a, shoot_together, suit }

with continuity

fn with_second_slate(shoot: Shoot, photo: Str) -> Shoot {
  Shoot { ..shoot, slates: shoot.slates + [Slate { photo, timecode: at("08:00") }] }
}

test "a bad slate is refused before anything is filed" {
  shoot = start_morning()
  _ = fast.photograph("1.JPG", at("09:30"))
  Fs.write_file("cards/B/notes.txt", "no photo")
  notes = with_second_slate(shoot, "B/notes.txt")
  expect notes.file() fails InvalidSlate.no_capture_time("B/notes.txt")
  twice = with_second_slate(shoot, "A/slate.JPG")
  expect twice.file() fails InvalidSlate.second_for_camera("A/slate.JPG")
  expect with_second_slate(shoot, "B/1.JPG").file() fails io.Error { reason: :missing, .. }
  expect shoot.with_slate("../A/1.JPG").file() fails io.Error { reason: :invalid, .. }
  expect copies_in("tree") == []
}

test "a slate that spells its camera in another case is refused, though the disk finds it" {
  Fs.ignores_case = true
  shoot = shoot_morning()
  expect shoot.with_slate("a/slate.JPG").file() fails InvalidSlate.not_listed(_)
  expect not Fs.is_folder("tree")
}

test "the rest of a slate's path may be in any case that the disk finds" {
  Fs.ignores_case = true
  shoot = shoot_morning()
  only_a = Shoot { ..shoot, slates: [shoot.slates[0]] }
  expect only_a.with_slate("A/SLATE.jpg").file().filed.size == 2
}

fn expect_refused(shoot: Shoot, choice: Choice, problem: ChoiceProblem) {
  good = anna(:camera("A"))
  expect shoot.file([good, choice]) fails InvalidChoice { choice, problem }
  expect not Fs.is_folder("tree")
}

test "a choice is refused unless the schedule has its character or look, spelled just so" {
  choice = Choice {
    covers: each(Scope.photo("A/9998.JPG"), :camera("A")),
    who: each(:character("anna"), :look(Look { ..suit, scene: "14" })),
  }

  expect_refused(shoot_together(), choice, :not_in_schedule)
}

test "a choice is refused unless its camera is a folder at the top, spelled just so" {
  Fs.ignores_case = each(false, true)
  shoot = shoot_together()
  io.make_folders("cards/A/DCIM")
  io.make_folders("cards/.Trashes")
  Fs.write_file("cards/notes", "")
  file_details.make_symlink("A", "cards/link")
  camera = each("C", "a", "A/", "A/DCIM", ".Trashes", "notes", "link", "", ".", "..")
  expect_refused(shoot, ben(:camera(camera)), :no_such_camera)
}

test "a tree inside the photo folder isn't a camera" {
  shoot = shoot_together()
  io.make_folders("cards/filed")
  choice = ben(:camera("filed"))
  expect shoot.file([choice], "cards/filed") fails InvalidChoice {
    choice,
    problem: :no_such_camera,
  }
}

test "a choice is refused if its photo would be refused as a slate's" {
  Fs.ignores_case = true
  shoot = shoot_together()
  Fs.write_file("cards/A/clip.MOV", "a video")
  Fs.write_file("cards/loose.JPG", Fs.files["cards/A/9998.JPG"])
  _ = camera_a.photograph(".Trashes/1.JPG", at("09:06"))
  file_details.make_symlink("../B/1.JPG", "cards/A/link.JPG")

  problems: List<(Text, ChoiceProblem)> = [
    ("A/7.JPG", :unreadable("A/7.JPG", :missing)),
    ("../A/9998.JPG", :unreadable("../A/9998.JPG", :invalid)),
    ("A/clip.MOV", :no_capture_time("A/clip.MOV")),
    ("loose.JPG", :no_camera("loose.JPG")),
    ("A/.Trashes/1.JPG", :not_listed("A/.Trashes/1.JPG")),
    ("A/link.JPG", :not_listed("A/link.JPG")),
    ("a/9998.JPG", :not_listed("a/9998.JPG")),
  ]
  (path, problem) = each(problems)
  scopes: List<Scope> = [:photo(path), :run(path, "A/0004.JPG"), :run("A/s.JPG", path)]
  expect_refused(shoot, ben(each(scopes)), problem)
}

test "a choice is refused if its photo is in the tree" {
  shoot = shoot_together()
  photo = camera_a.photograph("filed/1.JPG", at("09:06"))
  choice = ben(:photo(photo))
  expect shoot.file([choice], "cards/A/filed") fails InvalidChoice {
    choice,
    problem: :not_listed(photo),
  }
}

test "a run is refused if it goes between cameras, or backward" {
  shoot = shoot_together()
  expect_refused(shoot, ben(:run("A/9998.JPG", "B/1.JPG")), :different_cameras)
  expect_refused(shoot, ben(:run("A/0001.JPG", "A/9998.JPG")), :ends_before_start)
}

test "a refusal says which choice it is, and why" {
  refusal = InvalidChoice { choice: ben(:camera("C")), problem: :no_such_camera }
  expect "{refusal}"
    == `the choice "camera C is Ben" is refused, since the photo folder has no such camera`
}

test "of several things that are wrong, a slate is refused first, then the tree, then a choice" {
  shoot = unload_cards()
  Fs.write_file("shoot/cards/A/.Trashes/IMG_0001.JPG", Fs.files["shoot/cards/A/IMG_0001.JPG"])
  io.make_folders("tree/old")
  file_details.make_symlink("old", "tree/12")
  zed = Choice { covers: :photo("A/IMG_0002.JPG"), who: :character("Zed") }
  choices = each([zed, ben(:camera("C"))], [ben(:camera("C")), zed])

  before = everything()
  hidden = "A/.Trashes/IMG_0001.JPG"
  expect shoot.with_slate(hidden).file(choices) fails InvalidSlate.not_listed(hidden)
  expect shoot.file(choices) fails io.Error { path: "12", reason: :link, .. }
  expect everything() == before

  io.remove("tree/12")
  unlinked = everything()
  expect shoot.file(choices) fails InvalidChoice {
    choice: ben(:camera("C")),
    problem: :no_such_camera,
  }

  expect everything() == unlinked
}

test "a missing photo fails the call as a slate, and is refused as a choice" {
  shoot = unload_cards()
  gone = "A/GONE.JPG"
  choice = anna(:photo(gone))
  expect shoot.with_slate(gone).file() fails io.Error { path: gone, reason: :missing, .. }
  expect shoot.file([choice]) fails InvalidChoice { choice, problem: :unreadable(gone, :missing) }
  expect not Fs.is_folder("tree")
}

test "any other bad path is refused for the same reason as a slate and as a choice" {
  shoot = unload_cards()
  file_details.make_symlink("nothing", "shoot/cards/A/LINK.JPG")
  Fs.write_file("shoot/cards/loose.JPG", Fs.files["shoot/cards/A/IMG_0001.JPG"])
  Fs.write_file("shoot/cards/notes.txt", "no photo")

  cases: List<(Text, InvalidSlate, ChoiceProblem)> = [
    ("A/LINK.JPG", :not_listed("A/LINK.JPG"), :not_listed("A/LINK.JPG")),
    ("loose.JPG", :no_camera("loose.JPG"), :no_camera("loose.JPG")),
    ("notes.txt", :no_capture_time("notes.txt"), :no_capture_time("notes.txt")),
  ]
  (path, refusal, problem) = each(cases)
  choice = anna(:photo(path))
  expect shoot.with_slate(path).file() fails InvalidSlate(refusal)
  expect shoot.file([choice]) fails InvalidChoice { choice, problem }
  expect not Fs.is_folder("tree")
}
