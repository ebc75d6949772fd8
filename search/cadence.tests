fn at(text: Str) -> Moment { time.parse(text) else panic("not a timestamp") }

test "a fixed gap steps both ways" {
  start = at("2026-03-02T09:30:00Z")
  expect Cadence.weeks(2).step(start, 0) == start
  expect Cadence.weeks(2).step(start, 3) == at("2026-04-13T09:30:00Z")
  expect Cadence.days(10).step(start, -1) == at("2026-02-20T09:30:00Z")
  expect Cadence.fixed_gap("each shift", 8h).step(start, 2) == at("2026-03-03T01:30:00Z")
}

test "months return to the 31st after a short month" {
  start = at("2026-01-31T09:30:00Z")
  expect Cadence.months(1).step(start, 1) == at("2026-02-28T09:30:00Z")
  expect Cadence.months(1).step(start, 2) == at("2026-03-31T09:30:00Z")
  expect Cadence.months(1).step(start, -2) == at("2025-11-30T09:30:00Z")
  expect Cadence.months(12).step(at("2024-02-29T00:00:00Z"), 4) == at("2028-02-29T00:00:00Z")
}

test "months keep the time of day to the microsecond, even before 1970" {
  expect Cadence.months(1).step(at("1969-11-01T00:00:00Z") - 1us, 2)
    == at("1970-01-01T00:00:00Z") - 1us
}

test "there's no turn past the end of the calendar" {
  start = at("9999-12-01T00:00:00Z")
  expect Cadence.months(1).step(start, 1) is none
  expect Cadence.months(1).step(start + 24h * 60, -3) is none
  expect Cadence.months(2).step(start, Int.min_value()) is none
  expect Cadence.days(1).step(start, Int.max_value()) is none
}

test "a later turn has a later time" (start: Moment, count: Count, turn: i32) {
  cadence = each(Cadence.days(count), Cadence.weeks(count), Cadence.months(count))
  if cadence.step(start, turn) is some(first) and cadence.step(start, Int(turn) + 1) is some(next) {
    expect first < next
  }
}

expect [Cadence.days(1).name, Cadence.weeks(1).name, Cadence.months(3).name]
  == ["daily", "weekly", "every 3 months"]

test "a turn is found however many steps away it is, and only at its exact time" (turns: u16) {
  start = at("2026-01-31T09:30:00Z")
  cadence = each(Cadence.months(1), Cadence.weeks(2), Cadence.fixed_gap("tick", 2us))
  due = cadence.step(start, turns) else panic("the calendar goes on")
  expect cadence.has_turn_at(start, due)
  expect not cadence.has_turn_at(start, due + each(-1us, 1us))
}

test "the steps of a very short cadence aren't all tried" {
  (start, later) = (at("2026-01-31T09:30:00Z"), at("9026-01-31T09:30:00Z"))
  expect Cadence.fixed_gap("tick", 1us).has_turn_at(start, later)
}

// Stalls from turn 10 on, and overflows if it's asked for a turn that's far beyond that.
fn ten_days(start: Moment, turns: Int) -> Moment? { start + 1h * min(24 * turns, 240) }

test "a cadence that stalls on the way isn't followed any further" {
  cadence = Cadence { name: "ten days", step: ten_days }
  expect not cadence.has_turn_at(at("2026-01-01T00:00:00Z"), at("2027-01-01T00:00:00Z"))
}
