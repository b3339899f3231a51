// Compares any series of calls, with any choices, with a slow model of the rules. The model knows
// when each photo was really taken, and never sees a camera's clock or a fingerprint.

import continuity { Choice, Look, Report, Scope, Slate, StandInCamera, Window }
import ./helpers { Shoot, at, folders_with_copy }

with continuity

const cameras = [
  StandInCamera { name: "A", clock_error: -45m },
  StandInCamera { name: "B", clock_error: 2h },
]

const all_looks = [
  Look { scene: "12", character: "Anna", name: "Dry" },
  Look { scene: "12", character: "Ben", name: "Suit" },
  Look { scene: "12", character: "Anna", name: "Wet" },
  Look { scene: "14", character: "Anna", name: "Dry" },
]

// Hours are counted from here.
const nine = at("09:00")

// There are few of each, so that windows overlap, photos tie and choices meet.
type Hour = Int where 0 <= it <= 4
type LookNumber = Int where 0 <= it <= 3
data Setup { look: LookNumber, start: Hour, hours: Hour }
data Shot { camera: Bit, hour: Hour, is_unloaded_twice: Bool, is_then_lower_case: Bool }
type Bit = Int where 0 <= it <= 1

// Its numbers pick among the shoot's files and windows.
type Kind = photo | run | camera
data Pick { kind: Kind, first: u8, last: u8, window: u8, is_whole_look: Bool }

type Setups = List<Setup> where it.size <= 4
type Shots = List<Shot> where 1 <= it.size <= 8
type Picks = List<Pick> where it.size <= 5
type Calls = List<Picks> where 1 <= it.size <= 3

// Identical files have the same `original`.
data File { path: Text, original: Text, camera: Text, at: Moment }

data Model { files: List<File>, windows: List<Window>, copies: Map<Text, Look> = Map() }

// What a report says of a file, leaving out the order of its lists and its copy's fingerprint.
type Answer =
  | filed(Look, Set<Choice>, Text)
  | outside(Moment)
  | several(Moment, Set<Look>)
  | against(Moment, Set<Look>, Set<Choice>)
  | elsewhere(Text)

fn folder_of(look: Look) -> Text { "{look.scene}/{look.character}/{look.name}" }

// An original sorts before the file that repeats it, so the copy is spelled as the original is.
fn copy_of(file: File, look: Look) -> Text {
  hour = 9 + (file.at - nine).seconds() / 3600
  "{folder_of(look)}/2027-01-07_{hour.zero_pad(2)}-00-00_{file.original.replace("/", "_")}"
}

fn without_fingerprint(path: Str) -> Text {
  "{path.cut_last('_').0}.{path.cut_last('.').1 else panic("it has an extension")}"
}

// Every shoot has one shared setup. Each camera's slate is its photo s.JPG.
fn take_photos(setups: [Setup], shots: [Shot]) -> Model {
  shared = [Setup { look: 0, start: 1, hours: 3 }, Setup { look: 1, start: 1, hours: 3 }]
  windows = (setups + shared).map(setup => Window {
    look: all_looks[setup.look],
    start: nine + 1h * setup.start,
    end: nine + 1h * (setup.start + setup.hours),
  })

  var files = List<File>()
  for index, shot in shots {
    camera = cameras[shot.camera]
    taken = nine + 1h * shot.hour
    path = camera.photograph("{index}.JPG", taken)
    file = File { path, original: path, camera: camera.name, at: taken }
    files.push(file)
    if shot.is_unloaded_twice {
      again = "{camera.name}/again/{index}.{if shot.is_then_lower_case { "jpg" } else { "JPG" }}"
      Fs.write_file("cards/{again}", Fs.files["cards/{path}"])
      files.push(File { ..file, path: again })
    }
  }

  for camera in cameras {
    path = camera.photograph("s.JPG", at("08:00"))
    files.push(File { path, original: path, camera: camera.name, at: at("08:00") })
  }

  Model { files, windows }
}

fn Model.choice_for(self, pick: Pick) -> Choice {
  first = @files[Int(pick.first) % @files.size]
  later = @files.filter(file => file.camera == first.camera and file.at >= first.at)
  look = @windows[Int(pick.window) % @windows.size].look
  covers: Scope = match pick.kind {
    :photo => :photo(first.path)
    :run => :run(first.path, later[Int(pick.last) % later.size].path)
    :camera => :camera(first.camera)
  }

  Choice { covers, who: if pick.is_whole_look { :look(look) } else { :character(look.character) } }
}

fn Model.file_at(self, path: Str) -> File {
  @files.first_where(file => file.path == path) else panic("it's one of the shoot's")
}

fn Model.counted(self, file: File, choices: [Choice]) -> Set<Choice> {
  photos = choices.filter(choice => {
    choice.covers is :photo(path) and @file_at(path).original == file.original
  })

  runs = choices.filter(choice => {
    :run(first, last) = choice.covers else return false
    @file_at(first).camera == file.camera and @file_at(first).at <= file.at <= @file_at(last).at
  })

  if not photos.is_empty() { return Set.of(photos) }
  if not runs.is_empty() { return Set.of(runs) }
  Set.of(choices.filter(choice => choice.covers == :camera(file.camera)))
}

fn Model.answer(self, file: File, choices: [Choice]) -> Answer {
  counted = @counted(file, choices)
  open = @windows.filter(window => window.start <= file.at < window.end)
  looks = Set.of(open.map(window => window.look))
  left = looks.keys().filter(look => counted.all(choice => {
    choice.who == :look(look) or choice.who == :character(look.character)
  }))

  if @copies.get(file.original) is some(look) and left != [look] {
    return :elsewhere(copy_of(file, look))
  }

  if looks.is_empty() { return :outside(file.at) }
  match left {
    [] => :against(file.at, looks, counted)
    [look] => :filed(look, counted, copy_of(file, look))
    else => :several(file.at, Set.of(left))
  }
}

fn Model.questions(self, answers: Map<Text, Answer>) -> List<(Text, List<Text>, Set<Look>)> {
  var questions = List<(Text, List<Text>, Set<Look>)>()
  for camera in cameras {
    files = @files.filter(file => file.camera == camera.name)
    var previous = Set<Look>()
    for file in files.sorted_by(file => (file.at, file.path[..])) {
      looks = if answers[file.path] is :several(_, several) { several } else { Set<Look>() }
      if not looks.is_empty() {
        if looks != previous { questions.push((camera.name, [], looks)) }
        questions[questions.size - 1].1.push(file.path)
      }

      previous = looks
    }
  }

  questions
}

fn answers_in(report: Report) -> Map<Text, Answer> {
  var answers = Map<Text, Answer>()
  for item in report.filed {
    answers[item.photo] = :filed(
      item.placement.look,
      Set.of(item.placement.choices),
      without_fingerprint(item.filed_as),
    )
  }

  for item in report.unmatched {
    answers[item.photo] = match item.reason {
      :outside_windows(time) => :outside(time)
      :several_looks(time, looks) => :several(time, Set.of(looks))
      :against_choices(time, looks, counted) => :against(time, Set.of(looks), Set.of(counted))
      :filed_elsewhere(path) => :elsewhere(without_fingerprint(path))
      else => panic("nothing else is wrong with these photos")
    }
  }

  answers
}

test "any calls with any choices agree with the model" (
  setups: Setups,
  shots: Shots,
  calls: Calls,
  is_mac: Bool,
) {
  set_time_limit(120s)
  Fs.ignores_case = is_mac
  var model = take_photos(setups, shots)
  slates = cameras.map(camera => Slate { photo: "{camera.name}/s.JPG", timecode: at("08:00") })
  shoot = Shoot { slates, windows: model.windows }
  for picks in calls {
    choices = picks.map(pick => model.choice_for(pick))
    answers = Map.of(model.files, file => (file.path, model.answer(file, choices)))

    report = shoot.file(choices)
    expect answers_in(report) == answers
    expect report.questions.map(item => (item.camera, item.photos, Set.of(item.looks)))
      == model.questions(answers)
    expect shoot.file(choices.reversed() + choices) == report

    for file in copy model.files {
      if answers[file.path] is :filed(look, _, _) { model.copies[file.original] = look }
      expected: List<Text> = if model.copies.get(file.original) is some(look) {
        [folder_of(look)]
      } else {
        []
      }

      expect folders_with_copy(file.path) == expected
    }
  }
}
