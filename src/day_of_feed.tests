// However its meals are changed, a pond never draws more than one day's shares in a day.
import json
import random
import time
import server/scenarios { TestClient, kill, move_clock, start }
import ./helpers {
  daytime_meals, go_to, harvest, meal_at, move_meals, open_steady_farm, serve_meal, stock,
  with_server,
}
import ./pond { Plan }
import ./schedule { Schedule, Served }
import ./trays

with scenarios

fn grams_at(hand: TestClient, times: [Str]) -> List<Int> {
  times.map(at => meal_at(hand, at).int_at("feed.issued_g"))
}

fn expect_no_meal_at(hand: TestClient, time_of_day: Str) {
  go_to(time_of_day)
  refused = serve_meal(hand)
  expect refused.status() == 409 and refused.text_at("error") == "no_meal_due"
}

test "a meal gets what's left of its day, and is then no fair test of the trays" {
  with_server(() => {
    (mia, hal, _) = open_steady_farm()
    expect grams_at(hal, ["07:00", "11:00"]) == [10_000, 10_000]
    move_meals(mia, ["17:00"])
    go_to("17:00")
    _ = helpers.test_water(hal, 6)
    expect hal.get("/next").int_at("ration_g") == 20_000
    feeding = helpers.feed(hal)
    expect feeding.int_at("feed.issued_g") == 20_000

    go_to("19:10")
    checked = helpers.lift_trays(hal, feeding.text_at("id"), [0])
    expect checked.text_at("trays.timing") == "on_time"
    expect checked.int_at("trays.change_percent") == 0
    expect grams_at(hal, ["17:00"]) == [40_000]
  })
}

test "meals that were given and moved later aren't repeated, even for a new crop" {
  with_server(() => {
    (mia, hal, crop) = open_steady_farm()
    move_meals(mia, ["09:00", "12:00"])
    expect grams_at(hal, ["09:00", "12:00"]) == [20_000, 20_000]
    move_meals(mia, ["15:00", "18:00"])
    expect harvest(mia, crop).status() == 200
    _ = stock(mia)
    start([])

    for at in ["15:00", "18:00"] {
      expect_no_meal_at(hal, at)
      expect hal.get("/next").text_at("until") == "2027-03-03T15:00:00.000Z"
    }

    expect grams_at(hal, ["15:00"]) == [20_000]
  })
}

test "meals that are added stop when the day is used up" {
  with_server(() => {
    (mia, hal, _) = open_steady_farm()
    move_meals(mia, ["07:00", "17:00"])
    expect grams_at(hal, ["07:00"]) == [20_000]
    go_to("10:00")
    move_meals(mia, daytime_meals)
    expect grams_at(hal, ["11:00", "15:00"]) == [10_000, 10_000]
    expect_no_meal_at(hal, "19:00")
    expect grams_at(hal, daytime_meals) == [10_000, 10_000, 10_000, 10_000]
  })
}

fn set_offset(manager: TestClient, minutes: time.Offset) {
  var plan = Plan { ..helpers.standard_plan(), meals: helpers.meals_at(daytime_meals) }
  plan.meals.utc_offset_minutes = minutes
  expect manager.put("/ponds/north", json.encode(plan)).status() == 200
}

test "a changed offset doesn't start the day again" {
  with_server(() => {
    (mia, hal, _) = open_steady_farm()
    _ = grams_at(hal, daytime_meals)

    // The farm's tomorrow has now begun, and its 11:00 is at 23:00 on the old clock.
    set_offset(mia, 720)
    expect_no_meal_at(hal, "23:00")
    expect grams_at(hal, ["03:00", "07:00"]) == [10_000, 10_000]
  })
}

test "summer time costs no meal" {
  with_server(() => {
    (mia, hal, _) = open_steady_farm()
    _ = grams_at(hal, ["07:00", "11:00"])
    set_offset(mia, 60)
    expect grams_at(hal, ["14:00", "18:00", "06:00", "10:00", "14:00", "18:00"])
      == List.filled(6, 10_000)
  })
}

test "a meal that's given after midnight belongs to the day before" {
  with_server(() => {
    (mia, hal, _) = open_steady_farm()
    move_meals(mia, ["07:00", "23:30"])
    expect grams_at(hal, ["07:00", "00:30", "07:00", "23:30"]) == List.filled(4, 20_000)
  })
}

type MealCount = Int where 1 <= it <= 24
type Hour = Int where 0 <= it < 24
type FewMeals = Int where 1 <= it <= 4

table Zone | minutes: time.Offset {
  home     | 0
  summer   | 60
  west     | -300
  far_east | 765
}

// The plan becomes `count` hourly meals, and the hand then comes to the next few, on time or late.
data Stint {
  count: MealCount,
  first: Hour,
  zone: Zone,
  visits: FewMeals,
  is_late: Bool,
  then: Sequel,
}

type Sequel = nothing | return_the_feed | restock | crash

fn Stint.meals(self) -> Schedule {
  hours = List.filled_by(@count, i => (@first + i) % 24).sorted()
  times = hours.map(hour => "{hour.zero_pad(2)}:00")
  Schedule { ..helpers.meals_at(times.map(text => text[..])), utc_offset_minutes: @zone.minutes }
}

// Any number of meals divides this.
const parts_in_a_day = 16 * 9 * 5 * 7 * 11 * 13 * 17 * 19 * 23

data Entry { meal_at: Moment, midnight: Moment, parts: Int }

// A plain model, which forgets nothing. It leaves the skipping of a moved meal to Schedule.
data Diary { entries: List<Entry> = [], last: Served? = none }

// A meal has to fit in its own day, and in any that's still running at an earlier offset.
fn Diary.entry_for(self, meals: Schedule, meal_at: Moment) -> Entry {
  offset = 1m * meals.utc_offset_minutes
  midnight = (meal_at + offset).round_down(24h) - offset
  var parts = parts_in_a_day / meals.times.size
  for day in @entries.map(entry => entry.midnight) + [midnight] {
    if meal_at >= day + 24h { continue }
    drawn = @entries.filter(entry => entry.meal_at >= day).sum(entry => entry.parts)
    parts = min(parts, max(parts_in_a_day - drawn, 0))
  }

  is_skipped = @last is some(last) and meal_at <= meals.fed_through(last)
  Entry { meal_at, midnight, parts: if is_skipped { 0 } else { parts } }
}

// Goes to the plan's next meal, and returns the feeding's id if there was one.
fn Diary.visit(edit self, hand: TestClient, meals: Schedule, delay: Duration) -> Text? {
  entry = @entry_for(meals, meals.next_meal(Clock.now()))
  move_clock(entry.meal_at + delay - Clock.now())
  _ = helpers.test_water(hand, 6)
  (task, feeding) = (hand.get("/next"), helpers.feed(hand))
  if entry.parts == 0 {
    var next = meals.next_meal(entry.meal_at)
    while @entry_for(meals, next).parts == 0 { next = meals.next_meal(next) }
    expect feeding.status() == 409 and feeding.text_at("error") == "no_meal_due"
    expect time.parse(task.text_at("until")) == next
    return none
  }

  grams = (40_000 * entry.parts).ceil_div(parts_in_a_day)
  expect task.int_at("ration_g") == grams and feeding.int_at("feed.issued_g") == grams
  @entries.push(entry)
  @last = meals.serve(entry.meal_at, Clock.now())
  move_clock(3m)  // The trays' window closes.
  feeding.text_at("id")
}

fn follow_stints(stints: [Stint]) {
  with_server(() => {
    (_, _, first_crop) = open_steady_farm()
    var diary = Diary {}, crop = first_crop
    for stint in stints {
      (mia, hal) = (helpers.log_in("mia"), helpers.log_in("hal"))  // A run outlasts a session.
      tray_window = trays.Window { opens_after_minutes: 1, closes_after_minutes: 2 }
      plan = Plan { ..helpers.standard_plan(), meals: stint.meals(), tray_window }
      expect mia.put("/ponds/north", json.encode(plan)).status() == 200
      for _ in 0..stint.visits {
        id = diary.visit(hal, plan.meals, if stint.is_late { 50m } else { 1s }) else continue
        if stint.then is :return_the_feed {
          issued_g = hal.get("/crops/{crop}/feedings").int_at("feedings.0.feed.issued_g")
          expect helpers.put_unused(hal, id, issued_g, 0).status() == 200
        }
      }

      if stint.then is :restock {
        expect harvest(mia, crop).status() == 200
        crop = stock(mia)
      } else if stint.then is :crash {
        kill()
        start([])
      }
    }

    // The harm itself: no day, at the offset that it was fed under, got more than a day's feed.
    for day in diary.entries.map(entry => entry.midnight) {
      in_day = diary.entries.filter(entry => day <= entry.meal_at < day + 24h)
      expect in_day.sum(entry => entry.parts) <= parts_in_a_day
    }
  })
}

fn any_stint(edit rng: random.Rng) -> Stint {
  Stint {
    count: 1 + rng.below(if rng.below(4) == 0 { 24 } else { 5 }),
    first: rng.below(24),
    zone: if rng.below(2) == 0 { :home } else { Zone.all[rng.below(Zone.all.size)] },
    visits: 1 + rng.below(4),
    is_late: rng.below(2) == 0,
    then: Sequel.all[rng.below(Sequel.all.size)],
  }
}

// A generated list would seldom be long enough to use a day up, so this draws a seed.
test "however the plan changes, each meal gets its share or what's left" (seed: u64) {
  set_time_limit(5m)
  var rng = random.new(seed)
  follow_stints(List.filled_by(30, _ => any_stint(edit rng)))
}
