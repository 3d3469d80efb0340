// However its meals are changed, a pond never draws more than one day's shares in a day.
import server/scenarios { TestClient, start }
import ./helpers {
  daytime_meals, go_to, meal_at, move_meals, open_steady_farm, serve_meal, stock, with_server,
}

with scenarios

fn grams_at(hand: TestClient, times: [Str]) -> List<Int> {
  times.map(at => meal_at(hand, at).int_at("feed.issued_g"))
}

fn expect_no_meal_at(hand: TestClient, time_of_day: Str) {
  go_to(time_of_day)
  refused = serve_meal(hand)
  expect refused.status() == 409 and refused.text_at("error") == "no_meal_due"
}

test "a meal gets what's left of its day, and is then no fair test of the trays" {
  with_server(() => {
    (mia, hal, _) = open_steady_farm()
    expect grams_at(hal, ["07:00", "11:00"]) == [10_000, 10_000]
    move_meals(mia, ["17:00"])
    go_to("17:00")
    _ = helpers.test_water(hal, 6)
    expect hal.get("/next").int_at("ration_g") == 20_000
    feeding = helpers.feed(hal)
    expect feeding.int_at("feed.issued_g") == 20_000

    go_to("19:10")
    checked = helpers.lift_trays(hal, feeding.text_at("id"), [0])
    expect checked.text_at("trays.timing") == "on_time"
    expect checked.int_at("trays.change_percent") == 0
    expect grams_at(hal, ["17:00"]) == [40_000]
  })
}

test "meals that were given and moved later aren't repeated, even for a new crop" {
  with_server(() => {
    (mia, hal, crop) = open_steady_farm()
    move_meals(mia, ["09:00", "12:00"])
    expect grams_at(hal, ["09:00", "12:00"]) == [20_000, 20_000]
    move_meals(mia, ["15:00", "18:00"])
    expect mia.post("/crops/{crop}/harvest", "").status() == 200
    _ = stock(mia)
    start([])

    for at in ["15:00", "18:00"] {
      expect_no_meal_at(hal, at)
      expect hal.get("/next").text_at("until") == "2027-03-03T15:00:00.000Z"
    }

    expect grams_at(hal, ["15:00"]) == [20_000]
  })
}

test "meals that are added stop when the day is used up" {
  with_server(() => {
    (mia, hal, _) = open_steady_farm()
    move_meals(mia, ["07:00", "17:00"])
    expect grams_at(hal, ["07:00"]) == [20_000]
    go_to("10:00")
    move_meals(mia, daytime_meals)
    expect grams_at(hal, ["11:00", "15:00"]) == [10_000, 10_000]
    expect_no_meal_at(hal, "19:00")
    expect grams_at(hal, daytime_meals) == [10_000, 10_000, 10_000, 10_000]
  })
}
