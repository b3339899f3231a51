// Calls that meet a failing disk, a crash or a power cut.

import continuity
import grants
import io
import sim
import ./helpers { Shoot, at, folders_with_copy }
import ./morning_shoot { is_in_tree, matches_tree, shoot_morning }
import ./shared_shoot { anna, ben, camera_a, windows }

with continuity

test "after any failure or crash, another call finishes the job for good" {
  shoot = shoot_morning()
  simulate(() => sim.with_crashes(() => {
    _ = shoot.file() catch _ { return }
  }))

  report = shoot.file()
  Disk.restart(Sim.below(9))
  expect report.filed.size == 4 and matches_tree(report)
}

test "a report that's returned despite faults is true, even after a power cut" {
  shoot = shoot_morning()
  outcome = simulate(() => sim.with_crashes(() => {
    some(shoot.file()) catch io.Error(_) { none }
  }))

  before_cut = Fs.files
  Disk.restart(Sim.below(9))
  report = outcome else return
  expect report.filed.size + report.unmatched.size == 6
  expect report.filed.all(is_in_tree)
  expect report.unmatched.all(item => match item.reason {
    :outside_windows(_) | :unreadable(_) => true
    // A fault can keep a call from reading the copy that an earlier one saved before it crashed.
    :path_taken(path) => before_cut.get("tree/{path}") == Fs.files["cards/{item.photo}"]
    else => false
  })
}

test "a copy that's found in place is made durable before it's reported" {
  shoot = shoot_morning()
  first = shoot.file()

  // A call that was killed at the wrong moment leaves a copy whose name isn't yet on the disk.
  tree = grants.writable("tree")
  tree.rename(first.filed[0].filed_as, "12/Anna/Dry/saving")
  tree.rename("12/Anna/Dry/saving", first.filed[0].filed_as, durable: false)

  expect shoot.file() == first
  Disk.restart(each(0..9))
  expect matches_tree(first)
}

// Its camera's choice would put it under Ben, if its own were lost to a failed read.
test "no failure or crash files a photo against its choice" {
  photo = camera_a.photograph("1.JPG", at("09:05"))
  Fs.write_file("cards/A/again/1.JPG", Fs.files["cards/{photo}"])
  shoot = Shoot { slates: [camera_a.photograph_slate("s.JPG", at("08:00"))], windows }
  choices = [ben(:camera("A")), anna(:photo(photo))]
  simulate(() => sim.with_crashes(() => {
    _ = shoot.file(choices) catch _ { return }
  }))

  expect shoot.file(choices).filed.size == 2
  expect folders_with_copy(photo) == ["12/Anna/Dry"]
}
