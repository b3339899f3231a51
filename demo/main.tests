import system { FakeDisk, FakeEnv, FakeLog, FakeStdout }

const sample_shoot = embed "shoot/"

with Fs, Disk, FileInfo, FileControl = FakeDisk.new()

test "the sample shoot is filed" {
  for (name, contents) in sample_shoot { Fs.write_file("shoot/{name}", contents) }
  var stdout = FakeStdout.new()
  env = FakeEnv { arguments: ["shoot", "filed", "--date", "2027-01-07"] }
  code = with Console = edit stdout, Log = FakeLog.new(), Env = env { main() }
  expect code == 0
  expect stdout.out.utf8_lossy().lines() == [
    "camera A: offset -3607s",
    "camera B: offset 270s",
    "filed A/IMG_0002.JPG as 12/Anna/Dry/A_IMG_0002_66e5f92cb2b9.JPG",
    "filed B/DSC_0102.JPG as 13_14/Anna/After the rain/B_DSC_0102_2fb53d479664.JPG",
    "filed B/DSC_0103.JPG as 13_14/Ben/Suit/B_DSC_0103_148dff42ff81.JPG",
    "unmatched A/IMG_0001.JPG: no look was being shot at 2027-01-07T07:58:12.250Z",
    "unmatched A/IMG_0003.JPG: at 2027-01-07T11:45:00.000Z it could be "
      + "scene 13/14, Anna, After the rain or scene 13/14, Ben, Suit",
    "unmatched B/DSC_0101.JPG: no look was being shot at 2027-01-07T07:59:03.500Z",
  ]
}
