// Calls that overlap, into a tree that's inside the photo folder.

import continuity { Report }
import io
import sim
import tasks
import ./demo_shoot { copies_in, file_into, unload_cards, usual_three }

with continuity

fn file_unless_busy(tree: Path) -> Report? {
  some(file_into(tree)) catch io.Error { reason: :busy, .. } { none }
}

test "a call that's held up doesn't take the copies of one that overtakes it for originals" {
  unload_cards()
  outcomes = simulate(replay: "slow(Fs.list, 1, 10s)", () => tasks.map_index(2, index => {
    sim.sleep(1s * index)
    file_unless_busy("shoot/cards/A/filed")
  }))

  reports = outcomes.filter_map(outcome => outcome)
  expect not reports.is_empty() and copies_in("shoot/cards/A/filed") == usual_three
  for report in reports {
    listed = report.filed.map(item => item.photo) + report.unmatched.map(item => item.photo)
    expect listed.size == 6 and not listed.any(photo => photo.starts_with("A/filed"))
  }
}
