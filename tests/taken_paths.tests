// Things that are at a copy's path, but aren't that copy or can't be read.

import continuity { Filed, Unmatched }
import file_details
import grants
import io
import system
import ../filer/names
import ./demo_shoot { camera_a, unload_cards, usual_three }
import ./helpers { at, copies_in, filed_paths, reason_for }
import ./morning_shoot { fast, matches_tree, shoot_morning, start_morning }

with continuity

type Obstacle = folder | dangling_link | link_to_a_file

test "a photo whose copy's path is taken isn't filed until that's cleared" {
  shoot = shoot_morning()
  first = shoot.file()
  taken = first.filed[0].filed_as
  path: Path = "tree/12/Anna/Dry/{names.last_in(taken)}"
  io.remove(path)
  match each(Obstacle.all) {
    :folder => io.make_folders(path)
    :dangling_link => file_details.make_symlink("gone.JPG", path)
    :link_to_a_file => file_details.make_symlink("../../../../cards/B/1.JPG", path)
  }

  obstacle = grants.readable("tree").stat(taken)
  report = shoot.file()
  expect report.filed == first.filed[1..] and matches_tree(report)
  expect reason_for(report, "A/1.JPG") == :path_taken(taken)
  expect grants.readable("tree").stat(taken) == obstacle

  io.remove(path)
  expect shoot.file() == first and matches_tree(first)
}

// A tree that's being moved to another drive is left like this if the cable is pulled.
test "a copy that's empty or cut short isn't reported as filed" {
  shoot = shoot_morning()
  first = shoot.file()
  taken = first.filed[0].filed_as
  remains = copy Fs.files["cards/A/1.JPG"][..each(0, 100)]
  Fs.write_file("tree/{taken}", remains)

  report = shoot.file()
  expect report.filed == first.filed[1..]
  expect reason_for(report, "A/1.JPG") == :path_taken(taken)
  expect Fs.files["tree/{taken}"] == remains
}

test "a taken path holds back each of the identical files that share it" {
  shoot = start_morning()
  photo = fast.photograph("1.JPG", at("09:30"))
  Fs.write_file("cards/A/again/1.jpg", Fs.files["cards/{photo}"])
  taken = shoot.file().filed[0].filed_as
  tree = grants.writable("tree")
  tree.remove(taken)
  if each(true, false) { tree.make_folders(taken) } else { Fs.write_file("tree/{taken}", "edited") }

  files = Fs.files
  report = shoot.file()
  expect reason_for(report, each(photo, "A/again/1.jpg")) == :path_taken(taken)
  expect Fs.files == files
}

test "a file that can't be read at a copy's path holds back just that photo" {
  shoot = unload_cards()
  _ = shoot.file()
  path: Path = "tree/12/Anna/Dry/2027-01-07_09-14-33_A_IMG_0002_66e5f92cb2b9.JPG"
  is_written_over = each(false, true)
  if is_written_over { Fs.write_file("tree/{usual_three[0]}", "marked up") }
  contents = Fs.files["tree/{usual_three[0]}"]
  file_details.chmod(path, 0)
  added = camera_a.photograph("IMG_0009.JPG", at("09:30"))

  report = shoot.file()
  reason = reason_for(report, "A/IMG_0002.JPG") else panic("it's held back")
  expect reason == :path_taken(usual_three[0]) and Fs.files["tree/{usual_three[0]}"] == contents
  expect "{reason}"
    == "its copy belongs at {usual_three[0]}, "
      + "but that path is taken by something that couldn't be confirmed as its copy"
  expect report.filed[0].photo == added and report.filed[0].filed_as.starts_with("12/Anna/Dry/")
  expect filed_paths(report)[1..] == usual_three[1..] and copies_in("tree").size == 4

  file_details.chmod(path, 0o600)
  expect filed_paths(shoot.file()).has(usual_three[0]) == not is_written_over
}

// A disk that gives an I/O error for the files whose paths end in these.
data FailingReads { paths: List<Text> }

FailingReads is Fs {
  fn read(self, place: system.At, max_bytes: Int) -> Fs.read {
    if place is :path(path) and @paths.any(end => path.display().ends_with(end)) {
      return :failed(:other)
    }

    Fs.read(place, max_bytes)
  }

  forward begin,
    write,
    list,
    list_with_stat,
    stat_path,
    prefetch,
    mkdir,
    mkdir_above,
    rename,
    remove
}

type Fate = kept | removed | forbidden | read_fails | lookup_fails
data Change { fate: Fate, has_no_time: Bool }

test "whichever copies can't be read, and why, just their own photos are held back" (
  changes: [Change; 3],
) {
  shoot = unload_cards()
  top: Path = each("tree", "shoot", "shoot/cards/A/filed")
  tree = grants.writable(top)
  var expected = shoot.file(tree: top)
  var failing = List<Text>()
  for index, item in replace(edit expected.filed, []) {
    (folder, name) = item.filed_as.cut_last('/')
    is_renamed = changes[index].has_no_time and changes[index].fate != :removed
    path = if is_renamed {
      "{folder}/{(name else panic("it's in a folder"))[20..]}"
    } else {
      item.filed_as
    }

    if is_renamed { tree.rename(item.filed_as, path) }
    match changes[index].fate {
      :kept => {}
      :removed => tree.remove(path)
      :forbidden => file_details.chmod(top.inside(path) else panic("those are plain names"), 0)
      :read_fails => failing.push(path)
      :lookup_fails => Fs.denied.push("{top}/{path}")
    }

    if changes[index].fate is :kept | :removed {
      expected.filed.push(Filed { ..item, filed_as: path })
    } else {
      expected.unmatched.push(Unmatched { photo: item.photo, reason: :path_taken(path) })
    }
  }

  expected.unmatched.sort_by(item => item.photo)
  report = with Fs = FailingReads { paths: failing } { shoot.file(tree: top) }
  expect report == expected and copies_in("{top}").size == 3
}
