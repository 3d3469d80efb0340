import ./helpers { meals_at }

fn utc(text: Str) -> Moment { time.parse("2027-03-{text}:00Z") else panic("not a time") }

test "a meal is due from its time for two hours" {
  meals = meals_at(["06:00", "18:00"])
  expect meals.due_meal(none, utc("01T06:00") - 1ms) is none
  expect meals.due_meal(none, utc("01T06:00")) == utc("01T06:00")
  expect meals.due_meal(none, utc("01T08:00")) == utc("01T06:00")
  expect meals.due_meal(none, utc("01T08:00") + 1ms) is none
}

test "a meal is given once, and one that was missed isn't made up" {
  meals = meals_at(["06:00", "07:00"])
  expect meals.due_meal(utc("01T06:00"), utc("01T06:30")) is none
  expect meals.due_meal(utc("01T06:59"), utc("01T07:00")) == utc("01T07:00")
  expect meals.due_meal(none, utc("01T07:10")) == utc("01T07:00")
  expect meals.due_meal(utc("01T07:10"), utc("01T07:20")) is none
}

test "meal times are local, and a late one is still due after midnight" {
  meals = Schedule { ..meals_at(["06:00", "23:30"]), utc_offset_minutes: 420 }
  expect meals.due_meal(none, utc("01T17:30")) == utc("01T16:30")
  expect meals.next_meal(utc("01T16:30")) == utc("01T23:00")
  expect Schedule { ..meals, utc_offset_minutes: -300 }.next_meal(utc("02T01:00"))
    == utc("02T04:30")
}

test "any day has each meal once" (offset: time.Offset, seconds: u32) {
  meals = Schedule { ..meals_at(["00:00", "11:15", "23:59"]), utc_offset_minutes: offset }
  start = Moment.from_seconds(seconds)
  var at = start
  for _ in 0..3 {
    at = meals.next_meal(at)
    expect meals.due_meal(none, at) == at
  }

  expect at <= start + 24h and meals.next_meal(at) > start + 24h
}

test "the shortest gap may span midnight" {
  expect meals_at(["06:00"]).shortest_gap() == 24h
  expect meals_at(["06:00", "10:00", "12:30"]).shortest_gap() == 150m
  expect meals_at(["00:30", "12:00", "23:30"]).shortest_gap() == 1h
}
