// A pond that keeps emptying its trays gets back to the table's ration quickly.
import server/scenarios { Reply, TestClient, move_clock }
import ./helpers { go_to, harvest, meal_at, net_sample, open_steady_farm, with_server }

with scenarios

// The first meal's trays are nearly full, and the next four meals' are empty.
fn begin_recovery(hand: TestClient) {
  expect meal_at(hand, "07:00", 80).int_at("feed.issued_g") == 10_000
  meals = ["11:00", "15:00", "19:00", "07:00"].map(at => meal_at(hand, at, 0))
  expect meals.map(grams_and_change) == [(5_000, 5), (5_250, 5), (5_512, 5), (5_787, 5)]
}

fn grams_and_change(feeding: Reply) -> (Int, Int) {
  (feeding.int_at("feed.issued_g"), feeding.int_at("trays.change_percent"))
}

test "from the fifth empty test in a row, appetite rises by a fifth until it's back at 100%" {
  with_server(() => {
    (_, hal, _) = open_steady_farm()
    begin_recovery(hal)
    meals = ["11:00", "15:00", "19:00", "07:00", "11:00"].map(at => meal_at(hal, at, 0))
    expect meals.map(grams_and_change)
      == [(6_076, 20), (7_291, 20), (8_749, 14), (10_000, 5), (10_500, 5)]
  })
}

test "a late check doesn't count toward the run, and ends it only if it finds feed" {
  (left_percent, last_g) = each((0, 7_291), (5, 6_379))
  with_server(() => {
    (_, hal, _) = open_steady_farm()
    begin_recovery(hal)
    expect grams_and_change(meal_at(hal, "11:00", left_percent, lifted_after: 160m)) == (6_076, 0)
    expect meal_at(hal, "15:00", 0).int_at("feed.issued_g") == 6_076
    expect meal_at(hal, "19:00", 0).int_at("feed.issued_g") == last_g
  })
}

test "no sample is asked for until a day after the last one" {
  set_time_limit(120s)
  with_server(() => {
    (_, hal, crop) = open_steady_farm()
    go_to("10:00")
    expect net_sample(hal, 100, 1_000).status() == 201
    _ = meal_at(hal, "11:00", 30)
    for at in ["15:00", "19:00", "07:00"] {
      expect hal.get("/next").text_at("task") == "wait"
      go_to(at)
      _ = helpers.test_water(hal, 6)
      expect hal.get("/next").json_at("needs_sample") == "false"
      id = helpers.feed(hal).text_at("id")
      move_clock(130m)
      _ = helpers.lift_trays(hal, id, [5])
    }

    go_to("09:55")
    expect hal.get("/next").text_at("task") == "wait"
    expect hal.get("/crops/{crop}").json_at("needs_sample") == "false"
    go_to("10:05")
    expect hal.get("/next").text_at("task") == "net_sample"
    expect hal.get("/crops/{crop}").json_at("needs_sample") == "true"
  })
}

test "the day runs from the crop's own latest sample, and a hand can record one at any time" {
  with_server(() => {
    (mia, hal, crop) = open_steady_farm()
    go_to("09:00")
    for _ in 0..2 {
      expect net_sample(hal, 100, 1_000).status() == 201
      move_clock(1h)
    }

    _ = meal_at(hal, "19:00", 30)
    go_to("09:30")
    expect hal.get("/next").text_at("task") == "wait"
    expect net_sample(hal, 100, 1_000).status() == 201

    // A stocking isn't a sample.
    _ = harvest(mia, crop)
    _ = helpers.stock(mia)
    _ = meal_at(hal, "11:00", 30)
    expect hal.get("/next").text_at("task") == "net_sample"
  })
}
