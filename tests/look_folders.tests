// The folders that are made for a look.

import continuity { Look, Window }
import grants
import io
import ./helpers { Shoot, at, copies_in }
import ./morning_shoot { dry, fast, shoot_morning, start_morning }

with continuity

// A disk allows no longer name.
type Word = Text where it.size <= 255

// Generated text seldom spells these.
const awkward_names: List<Text> = ["..", "../../up", "/", "a/b", `..\up`, " .. ", ".", "", "a\0b"]

fn expect_three_folders_and_a_copy(look: Look) {
  shoot = start_morning()
  _ = fast.photograph(`..\1.JPG`, at("09:30"))
  report = shoot.with_only_look(look).file(tree: "out/tree")

  parts = report.filed[0].filed_as.split('/').list()
  expect parts.size == 4 and not parts.has("..")
  made = grants.readable("out").walk(_ => true).map(entry => entry.name)
  expect made.filter(path => path != "tree/.continuity.lock")
    == List.filled_by(5, depth => (["tree"].list() + parts[..depth]).join("/"))
}

test "an awkward name makes just one folder, at its own level" {
  name = each(awkward_names)
  expect_three_folders_and_a_copy(
    each(Look { ..dry, scene: name }, Look { ..dry, character: name }, Look { ..dry, name })
  )
}

test "any look makes three folders and nothing else" (scene: Word, character: Word, name: Word) {
  expect_three_folders_and_a_copy(Look { scene, character, name })
}

test "a look whose folder can't be made fails the call" {
  shoot = shoot_morning()
  Fs.write_file("tree/12/Ben", "not a folder")
  look = Look { ..dry, character: each("Ben", "{"x".repeat(256)}") }
  expect shoot.with_only_look(look).file() fails io.Error { .. }
  expect copies_in("tree") == ["12/Ben"]
}

test "a look whose folder can't be made does no harm if it has no photos" {
  shoot = shoot_morning()
  Fs.write_file("tree/12/Ben", "not a folder")
  look = Look { ..dry, character: each("Ben", "{"x".repeat(256)}") }
  afternoon = Window { look, start: at("14:00"), end: at("15:00") }
  expect Shoot { ..shoot, windows: [afternoon] }.file().filed == []
}
