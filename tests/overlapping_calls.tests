// Calls that overlap, into a tree that's inside the photo folder.

import continuity { Report }
import io
import sim
import system
import tasks
import ./demo_shoot { unload_cards, usual_three }
import ./helpers { Shoot, copies_in }

with continuity

fn file_unless_busy(shoot: Shoot, tree: Path) -> Report? {
  some(shoot.file(tree: tree)) catch io.Error { reason: :busy, .. } { none }
}

test "a call that's held up doesn't take the copies of one that overtakes it for originals" {
  shoot = unload_cards()
  outcomes = simulate(replay: "slow(Fs.list, 1, 10s)", () => tasks.map_index(2, index => {
    sim.sleep(1s * index)
    file_unless_busy(shoot, "shoot/cards/A/filed")
  }))

  reports = outcomes.filter_map(outcome => outcome)
  expect not reports.is_empty() and copies_in("shoot/cards/A/filed") == usual_three
  for report in reports {
    listed = report.filed.map(item => item.photo) + report.unmatched.map(item => item.photo)
    expect listed.size == 6 and not listed.any(photo => photo.starts_with("A/filed"))
  }
}

// Holds up any listing that caught a copy half saved, until the call that's saving it has ended.
data SlowAtDrafts {}

SlowAtDrafts is Fs {
  fn list(self, at: system.At) -> Fs.list {
    listed = Fs.list(at)
    if listed is :ok(names) and names.any(name => is_draft(name)) { sim.sleep(10s) }
    listed
  }

  forward begin,
    read,
    write,
    list_with_stat,
    stat_path,
    prefetch,
    mkdir,
    mkdir_above,
    rename,
    remove
}

fn is_draft(name: Str) -> Bool { name.starts_with(".") and name != ".continuity.lock" }

test "however calls overlap, each is busy or reports what it would alone" {
  shoot = unload_cards()
  alone = shoot.file(tree: "elsewhere")
  tree: Path = each("shoot/cards/A/filed", "shoot/cards/A/.filed", "shoot/cards/filed/day 1")

  // With a head start, the first call can be held up anywhere in its work as the second begins.
  head_start = each(0s, 1s)
  outcomes = with Fs = SlowAtDrafts {} {
    simulate(only: [:slow], () => tasks.map_index(2, index => {
      sim.sleep(head_start * index)
      file_unless_busy(shoot, tree)
    }))
  }

  expect outcomes.has(some(alone)) and outcomes.all(outcome => outcome is none or outcome == alone)
  expect copies_in("{tree}") == usual_three
}
