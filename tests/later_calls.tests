// What a call makes of the copies that earlier ones saved.

import continuity { Filed, Look }
import grants
import io
import ../filer/names
import ../filer/time_prefix
import ./demo_shoot { unload_cards, usual_three }
import ./helpers { Shoot, at, copies_in, everything, filed_paths, folders_with_copy, reason_for }
import ./morning_shoot { Call, dry, fast, is_in_tree, matches_tree, shoot_morning, start_morning }

with continuity

test "filing again adds only the new photos" {
  shoot = shoot_morning()
  first = shoot.file()
  expect shoot.file() == first
  _ = fast.photograph("3.JPG", at("12:30"))
  later = shoot.file()
  expect later.filed.size == 5 and matches_tree(later)
}

test "filing again needs no room for the copies that are already there" {
  shoot = shoot_morning()
  first = shoot.file()
  Fs.free_bytes = 0
  expect shoot.file() == first
}

test "mending a mistyped slate doesn't file a photo a second time" {
  shoot = start_morning()
  _ = fast.photograph("1.JPG", at("09:30"))
  misfiled = shoot.with_slate_error(45m).file().filed[0].filed_as
  expect misfiled.starts_with("12_13/Anna/Wet/")

  expect reason_for(shoot.file(), "A/1.JPG") == :filed_elsewhere(misfiled)
  expect copies_in("tree") == [misfiled]

  io.remove("tree/12_13/Anna/Wet/{misfiled.cut_last('/').1 else ""}")
  report = shoot.file()
  expect report.filed[0].placement.look == dry and matches_tree(report)
}

test "a misfiled copy is reported even if its photo now fits no look" {
  shoot = start_morning()
  _ = fast.photograph("1.JPG", at("08:30"))
  misfiled = shoot.with_slate_error(45m).file().filed[0].filed_as
  expect reason_for(shoot.file(), "A/1.JPG") == :filed_elsewhere(misfiled)
  expect copies_in("tree") == [misfiled]
}

test "a copy that someone moved still counts, unless it's in a hidden folder such as the trash" {
  shoot = shoot_morning()
  first = shoot.file()
  tree = grants.writable("tree")
  moved = "picks/week 1/day 2/Anna/best/{names.last_in(first.filed[0].filed_as)}"
  tree.make_folders(moved.cut_last('/').0)
  tree.rename(first.filed[0].filed_as, moved)
  expect reason_for(shoot.file(), "A/1.JPG") == :filed_elsewhere(moved)

  tree.rename("picks", ".Trash")
  expect shoot.file() == first
}

test "respelling a look in another case doesn't file a photo a second time" {
  shoot = shoot_morning()
  first = shoot.file()
  look = Look { ..dry, character: "ANNA" }

  report = shoot.with_only_look(look).file()
  expect matches_tree(first)
  expect reason_for(report, "A/1.JPG") == :filed_elsewhere(first.filed[0].filed_as)
}

test "renaming a photo in another case doesn't file it a second time" {
  shoot = shoot_morning()
  first = shoot.file()
  io.rename("cards/A/1.JPG", "cards/A/1.jpg")
  expect shoot.file().filed[0] == Filed { ..first.filed[0], photo: "A/1.jpg" }
  expect copies_in("tree").size == 4
}

test "only a disk that ignores case takes a copy for that of a camera spelled another way" {
  Fs.ignores_case = each(false, true)
  shoot = start_morning()
  _ = fast.photograph("1.JPG", at("09:30"))
  first = shoot.file().filed[0].filed_as
  io.rename("cards/A", "cards/moving")
  io.rename("cards/moving", "cards/a")

  report = shoot.with_slate("a/slate.JPG").file()
  expect reason_for(report, "a/1.JPG")
    == if Fs.ignores_case { none } else { :filed_elsewhere(first) }
  expect copies_in("tree") == [first]
}

test "a disk that ignores case may keep another spelling of a look's folder" {
  Fs.ignores_case = true
  io.make_folders("tree/12/ANNA")
  shoot = shoot_morning()
  expect shoot.file().filed.size == 4
  expect shoot.file().filed.size == 4 and copies_in("tree").size == 4
}

type Hour = Int where 0 <= it <= 5
type Step = photograph(Hour) | file(Call) | remove_first_copy | drop_first_time
type Steps = List<Step> where it.size <= 12

test "no series of calls gives a photo two copies, or changes a file" (steps: Steps, is_mac: Bool) {
  Fs.ignores_case = is_mac
  shoot = start_morning()
  var photos = [shoot.slates[0].photo].list()
  photos.push(fast.photograph("first.JPG", at("09:30")))
  for index, step in steps {
    match step {
      :photograph(hour) => photos.push(fast.photograph("{index}.JPG", at("08:30") + 1h * hour))
      :remove_first_copy => if copies_in("tree").first() is some(path) {
        grants.writable("tree").remove(path)
      }
      // An older version saved its copies with no time.
      :drop_first_time => if copies_in("tree").first() is some(path) {
        untimed = time_prefix.split(names.last_in(path)).1
        grants.writable("tree").rename(path, "{path.cut_last('/').0}/{untimed}")
      }
      :file(call) => {
        earlier = Fs.files
        report = call.applied_to(shoot).file()

        expect earlier.all((path, contents) => Fs.files[path] == contents)
        expect report.filed.size + report.unmatched.size == photos.size
        expect report.filed.all(is_in_tree)
        for photo in photos {
          has_copy = reason_for(report, photo) is none | some(:filed_elsewhere(_))
          expect folders_with_copy(photo).size == if has_copy { 1 } else { 0 }
        }
      }
    }
  }
}

test "of several copies, the one in the look's folder counts, or else the first by path" {
  shoot = unload_cards()
  first = shoot.file()
  name = names.last_in(usual_three[0])
  contents = Fs.files["tree/{usual_three[0]}"]
  for folder in ["0/b", "0/a"] { Fs.write_file("tree/{folder}/{name}", contents) }
  grants.writable("tree").remove(usual_three[0])

  moved = everything()
  expect reason_for(shoot.file(), "A/IMG_0002.JPG") == :filed_elsewhere("0/a/{name}")
  expect everything() == moved

  Fs.write_file("tree/{usual_three[0]}", contents)
  restored = everything()
  expect shoot.file() == first and filed_paths(first) == usual_three
  expect everything() == restored
}

test "if a camera's slate is left out, its filed photos are reported at their copies" {
  shoot = unload_cards()
  first = shoot.file()
  report = Shoot { ..shoot, slates: [shoot.slates[0]] }.file()
  expect report.filed == [first.filed[0]] and report.filed[0].photo == "A/IMG_0002.JPG"
  expect reason_for(report, "B/DSC_0101.JPG") == :no_slate
  expect reason_for(report, "B/DSC_0102.JPG") == :filed_elsewhere(usual_three[1])
  expect reason_for(report, "B/DSC_0103.JPG") == :filed_elsewhere(usual_three[2])
  expect copies_in("tree") == usual_three
}

test "a renamed original is a new photo" {
  shoot = unload_cards()
  _ = shoot.file()
  io.rename("shoot/cards/A/IMG_0002.JPG", "shoot/cards/A/best.JPG")
  added: Text = "12/Anna/Dry/2027-01-07_09-14-33_A_best_66e5f92cb2b9.JPG"
  expect filed_paths(shoot.file()) == [added].list() + usual_three[1..]
  expect copies_in("tree") == (usual_three + [added]).sorted()
}
