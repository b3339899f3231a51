const dry = Look { scene: "12", character: "Anna", name: "Dry" }
const wet = Look { scene: "12", character: "Anna", name: "Wet" }

fn at(hour: Int) -> Moment { Moment.epoch() + 1h * hour }

fn window(look: Look, start: Int, end: Int) -> Window {
  Window { look, start: at(start), end: at(end) }
}

test "a window includes its start but not its end" {
  schedule = Schedule([window(wet, 10, 11), window(dry, 9, 10)])
  expect schedule.looks_at(at(9) - 1us) == []
  expect schedule.looks_at(at(9)) == [dry]
  expect schedule.looks_at(at(10) - 1us) == [dry]
  expect schedule.looks_at(at(10)) == [wet]
  expect schedule.looks_at(at(11)) == []
}

test "overlapping windows give each of their looks once" {
  schedule = Schedule([window(dry, 9, 12), window(dry, 10, 12), window(wet, 11, 12)])
  expect schedule.looks_at(at(10)) == [dry]
  expect schedule.looks_at(at(11)) == [dry, wet]
}

test "an empty schedule or window matches nothing" {
  expect Schedule([]).looks_at(at(9)) == []
  expect Schedule([window(dry, 9, 9)]).looks_at(at(9)) == []
}

test "a window that runs backward is refused" {
  expect Schedule([window(dry, 23, 1)]) fails :ends_before_start(_)
}

test "two looks can't share a folder" {
  first = Look { ..dry, scene: "12A/13" }
  second = Look { ..dry, scene: each("12A_13", "12a/13", "12A/13 ") }
  expect Schedule([window(first, 9, 10), window(second, 10, 11)]) fails :same_folder(_, _)
}

test "two looks can't differ just in an accented letter's case, or in how it was typed" {
  first = Look { ..dry, character: "Zoë" }
  second = Look { ..dry, character: each("ZOË", "Zoe\u{308}") }
  expect Schedule([window(first, 9, 10), window(second, 10, 11)]) fails :same_folder(_, _)
}

expect dry.folder() == "12/Anna/Dry"
expect Look { scene: "..", character: "", name: "a/b" }.folder() == "_./_/a_b"
