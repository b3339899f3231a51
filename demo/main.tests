import system { FakeDisk, FakeEnv, FakeLog, FakeStdout }

const sample_shoot = embed "shoot/"

with Fs, Disk, FileInfo, FileControl = FakeDisk.new()

fn run_demo(options: [Text], exit_code: u8 = 0) -> List<Text> {
  for (name, contents) in sample_shoot { Fs.write_file("shoot/{name}", contents) }
  var stdout = FakeStdout.new()
  arguments: List<Text> = ["shoot", "filed", "--date", "2027-01-07"]
  env = FakeEnv { arguments: arguments + options }
  code = with Console = edit stdout, Log = FakeLog.new(), Env = env { main() }
  expect code == exit_code
  stdout.out.utf8_lossy().lines().map(line => "{line}")
}

fn run_with_choice(row: Str, exit_code: u8 = 0) -> List<Text> {
  Fs.write_file("choices.csv", "camera,photo,last_photo,character,scene,look\n{row}\n")
  run_demo(["--choices", "choices.csv"], exit_code)
}

test "the sample shoot is filed" {
  expect run_demo([]) == [
    "camera A: offset -3607s",
    "camera B: offset 270s",
    "filed A/IMG_0002.JPG as 12/Anna/Dry/2027-01-07_09-14-33_A_IMG_0002_66e5f92cb2b9.JPG",
    "filed B/DSC_0102.JPG as "
      + "13_14/Anna/After the rain/2027-01-07_10-01-30_B_DSC_0102_2fb53d479664.JPG",
    "filed B/DSC_0103.JPG as 13_14/Ben/Suit/2027-01-07_12-24-45_B_DSC_0103_148dff42ff81.JPG",
    "unmatched A/IMG_0001.JPG: no look was being shot at 2027-01-07T07:58:12.250Z",
    "unmatched A/IMG_0003.JPG: at 2027-01-07T11:45:00.000Z it could be "
      + "scene 13/14, Anna, After the rain or scene 13/14, Ben, Suit",
    "unmatched B/DSC_0101.JPG: no look was being shot at 2027-01-07T07:59:03.500Z",
    "question for camera A: A/IMG_0003.JPG could be "
      + "scene 13/14, Anna, After the rain or scene 13/14, Ben, Suit",
  ]
}

test "the sample's choices answer its question" {
  lines = run_demo(["--choices", "shoot/choices.csv"])
  expect lines.any(line => line.starts_with("filed A/IMG_0003.JPG as 13_14/Ben/Suit/"))
  expect not lines.any(line => line.starts_with("question"))
}

test "a row can cover a photo, a run or a camera, and name a character or a look" {
  (covers, photos) = each(
    (",A/IMG_0002.JPG,", "the photo A/IMG_0002.JPG"),
    (",A/IMG_0001.JPG,A/IMG_0003.JPG", "the run from A/IMG_0001.JPG to A/IMG_0003.JPG"),
    ("A,,", "camera A"),
  )
  (who, named) = each(("Ben,,", "Ben"), ("Ben,13/14,Suit", "scene 13/14, Ben, Suit"))
  expect run_with_choice("{covers},{who}").has(
    "unmatched A/IMG_0002.JPG: at 2027-01-07T09:14:33.100Z it could only be scene 12, Anna, Dry, "
      + "but {photos} is {named}"
  )
}

test "a row that could mean two things is refused" {
  covers = each(",,", "A,A/IMG_0003.JPG,", ",,A/IMG_0003.JPG")
  expect run_with_choice("{covers},Ben,,", exit_code: 1) == []
  expect read_choices("choices.csv") fails UnclearChoice { .. }
}

test "half a look isn't taken for a character" {
  expect run_with_choice(each("A,,,Ben,13/14,", "A,,,Ben,,Suit"), exit_code: 1) == []
  expect not Fs.is_folder("filed")
}
