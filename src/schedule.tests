import ./helpers { meals_at }

fn utc(text: Str) -> Moment { time.parse("2027-03-{text}:00Z") else panic("not a time") }

test "a meal is due from its time for two hours" {
  meals = meals_at(["06:00", "18:00"])
  expect meals.due_meal(none, utc("01T06:00") - 1ms) is none
  expect meals.due_meal(none, utc("01T06:00")) == utc("01T06:00")
  expect meals.due_meal(none, utc("01T08:00")) == utc("01T06:00")
  expect meals.due_meal(none, utc("01T08:00") + 1ms) is none
}

test "a meal is given once, and one that was missed isn't made up" {
  meals = meals_at(["06:00", "07:00"])
  expect meals.due_meal(utc("01T06:00"), utc("01T06:30")) is none
  expect meals.due_meal(utc("01T06:59"), utc("01T07:00")) == utc("01T07:00")
  expect meals.due_meal(none, utc("01T07:10")) == utc("01T07:00")
  expect meals.due_meal(utc("01T07:10"), utc("01T07:20")) is none
}

test "meal times are local, and a late one is still due after midnight" {
  meals = Schedule { ..meals_at(["06:00", "23:30"]), utc_offset_minutes: 420 }
  expect meals.due_meal(none, utc("01T17:30")) == utc("01T16:30")
  expect meals.next_meal(utc("01T16:30")) == utc("01T23:00")
  expect Schedule { ..meals, utc_offset_minutes: -300 }.next_meal(utc("02T01:00"))
    == utc("02T04:30")
}

test "any day has each meal once" (offset: time.Offset, seconds: u32) {
  meals = Schedule { ..meals_at(["00:00", "11:15", "23:59"]), utc_offset_minutes: offset }
  start = Moment.from_seconds(seconds)
  var at = start
  for _ in 0..3 {
    at = meals.next_meal(at)
    expect meals.due_meal(none, at) == at
  }

  expect at <= start + 24h and meals.next_meal(at) > start + 24h
}

test "the shortest gap may span midnight" {
  expect meals_at(["06:00"]).shortest_gap() == 24h
  expect meals_at(["06:00", "10:00", "12:30"]).shortest_gap() == 150m
  expect meals_at(["00:30", "12:00", "23:30"]).shortest_gap() == 1h
}

// Gives the meal at `fed` under the first plan, and returns the next one under the second.
fn next_after_change(before: [Str], fed: Str, after: [Str]) -> Moment {
  served = meals_at(before).serve(utc(fed), utc(fed) + 1m)
  meals_at(after).next_meal(meals_at(after).fed_through(served))
}

test next_after_change {
  // It's moved a little, a long way, past midnight, or out of the plan.
  ["09:00", "15:00", "21:00"], "01T15:00", ["09:00", "15:30", "21:00"] => utc("01T21:00")
  ["09:00", "15:00", "21:00"], "01T15:00", ["09:00", "20:59", "21:00"] => utc("01T21:00")
  ["09:00", "23:30"], "01T23:30", ["00:15", "09:00"]                   => utc("02T09:00")
  ["09:00", "15:00", "21:00"], "01T15:00", ["09:00", "21:00"]          => utc("01T21:00")

  // Every meal moves by an hour, as for summer time.
  ["09:00", "15:00", "21:00"], "01T15:00", ["08:00", "14:00", "20:00"] => utc("01T20:00")
  ["09:00", "15:00", "21:00"], "01T15:00", ["10:00", "16:00", "22:00"] => utc("01T22:00")

  // The meal before it, or a new one, isn't mistaken for it. A tie goes to the later time.
  ["13:00", "15:00", "21:00"], "01T15:00", ["13:30", "18:00", "21:00"] => utc("01T21:00")
  ["09:00", "15:00", "21:00"], "01T15:00", ["13:00", "15:30", "21:00"] => utc("01T21:00")
  ["09:00", "15:00", "21:00"], "01T15:00", ["14:00", "16:00", "21:00"] => utc("01T21:00")

  // It stays where it was, so a later one is another meal.
  ["09:00", "15:00", "21:00"], "01T15:00", ["09:00", "15:00", "17:00"] => utc("01T17:00")

  // It's the only meal of the day.
  ["06:00"], "01T06:00", ["20:00"]                                     => utc("02T20:00")
  ["06:00"], "01T06:00", ["03:00"]                                     => utc("02T03:00")
}

type MinuteOfDay = Int where 0 <= it < 1_440

fn at_minutes(minutes: [Int], offset: time.Offset) -> Schedule {
  of_day = minutes.map(minute => minute.floor_mod(1_440)).sorted()
  times = of_day.map(minute => "{(minute / 60).zero_pad(2)}:{(minute % 60).zero_pad(2)}")
  Schedule { ..meals_at(times.map(text => text[..])), utc_offset_minutes: offset }
}

test "wherever a meal moves between its neighbors, the next one given is the one after it" (
  start: MinuteOfDay,
  a: MinuteOfDay,
  b: MinuteOfDay,
  c: MinuteOfDay,
  offset: time.Offset,
) {
  // These are minutes from the farm's midnight. The neighbors may be one meal, a day apart.
  [low, high, span] = [a, b, c].sorted() else panic("there are three")
  if low == 0 or high == span { return }
  (previous, next) = (Int(start), start + each(Int(span), 1_440))
  (given, moved) = each((start + low, start + high), (start + high, start + low))
  others = if next - previous == 1_440 { List.filled(1, previous) } else { [previous, next] }

  midnight = utc("01T00:00") - 1m * offset
  meal_at = midnight + 1m * given
  served = at_minutes(others + [given], offset).serve(meal_at, meal_at)
  changed = at_minutes(others + [moved], offset)
  expect changed.next_meal(changed.fed_through(served)) == midnight + 1m * next
}
