// Calls that file into one tree at the same time.

import continuity { Choice, Report }
import io
import sim
import system
import tasks
import ./demo_shoot { unload_cards, usual_three }
import ./helpers { Shoot, at, copies_in, folders_with_copy, reason_for }
import ./morning_shoot {
  Call, dry, fast, is_in_tree, matches_tree, shoot_morning, start_morning, wet,
}
import ./shared_shoot { anna, ben, shoot_together }

with continuity

// The call that finds the other at work gives way.
fn file_unless_busy(shoot: Shoot, choices: [Choice] = [], tree: Path = "tree") -> Report? {
  some(shoot.file(choices, tree)) catch io.Error { reason: :busy, .. } { none }
}

test "a call that's held up doesn't take the copies of one that overtakes it for originals" {
  shoot = unload_cards()
  outcomes = simulate(replay: "slow(Fs.list, 1, 10s)", () => tasks.map_index(2, index => {
    sim.sleep(1s * index)
    file_unless_busy(shoot, tree: "shoot/cards/A/filed")
  }))

  reports = outcomes.filter_map(outcome => outcome)
  expect not reports.is_empty() and copies_in("shoot/cards/A/filed") == usual_three
  for report in reports {
    listed = report.filed.map(item => item.photo) + report.unmatched.map(item => item.photo)
    expect listed.size == 6 and not listed.any(photo => photo.starts_with("A/filed"))
  }
}

// Holds up any listing that caught a copy half saved, until the call that's saving it has ended.
data SlowAtDrafts {}

SlowAtDrafts is Fs {
  fn list(self, at: system.At) -> Fs.list {
    listed = Fs.list(at)
    if listed is :ok(names) and names.any(name => is_draft(name)) { sim.sleep(10s) }
    listed
  }

  forward begin,
    read,
    write,
    list_with_stat,
    stat_path,
    prefetch,
    mkdir,
    mkdir_above,
    rename,
    remove
}

fn is_draft(name: Str) -> Bool { name.starts_with(".") and name != ".continuity.lock" }

test "however calls overlap, each is busy or reports what it would alone" {
  shoot = unload_cards()
  alone = shoot.file(tree: "elsewhere")
  tree: Path = each("shoot/cards/A/filed", "shoot/cards/A/.filed", "shoot/cards/filed/day 1")

  // With a head start, the first call can be held up anywhere in its work as the second begins.
  head_start = each(0s, 1s)
  outcomes = with Fs = SlowAtDrafts {} {
    simulate(only: [:slow], () => tasks.map_index(2, index => {
      sim.sleep(head_start * index)
      file_unless_busy(shoot, tree: tree)
    }))
  }

  expect outcomes.has(some(alone)) and outcomes.all(outcome => outcome is none or outcome == alone)
  expect copies_in("{tree}") == usual_three
}

test "two calls at once file each photo once" {
  shoot = shoot_morning()
  outcomes = simulate(only: [], () => tasks.map_index(2, _ => file_unless_busy(shoot)))

  reports = outcomes.filter_map(outcome => outcome)
  expect not reports.is_empty()
  expect reports.all(report => report.filed.size == 4 and matches_tree(report))
}

test "two calls at once with different schedules don't both file a photo" {
  shoot = start_morning()
  _ = fast.photograph("1.JPG", at("09:30"))
  looks = [dry, wet]
  _ = simulate(only: [], () => tasks.map_index(2, index => {
    file_unless_busy(shoot.with_only_look(looks[index]))
  }))

  expect copies_in("tree").size == 1
}

type Calls = List<Call> where 2 <= it.size <= 3

test "of any calls at once, one gets through, and no photo gets two copies" (calls: Calls) {
  shoot = start_morning()
  photos = [fast.photograph("1.JPG", at("09:30")), fast.photograph("2.JPG", at("10:30"))]
  outcomes = simulate(only: [], () => tasks.map_index(calls.size, index => {
    file_unless_busy(calls[index].applied_to(shoot))
  }))

  reports = outcomes.filter_map(outcome => outcome)
  expect not reports.is_empty() and reports.all(report => report.filed.all(is_in_tree))
  for photo in photos {
    is_filed = reports.any(report => reason_for(report, photo) is none)
    expect folders_with_copy(photo).size == if is_filed { 1 } else { 0 }
  }
}

test "two calls at once that disagree about a photo don't both file it" {
  shoot = shoot_together()
  choices = [anna(:photo("B/1.JPG")), ben(:camera("B"))]
  _ = simulate(only: [], () => tasks.map_index(2, index => {
    file_unless_busy(shoot, [choices[index]])
  }))

  expect folders_with_copy("B/1.JPG").size == 1
}
