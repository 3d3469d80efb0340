// Drawing a ration. The other routes of feedings.stet are tested in unused_feed.tests,
// tray_checks.tests and tray_corrections.tests.
import json
import tasks
import server/scenarios { wait }
import ../helpers {
  add_hand, go_to, harvest, lift_trays, log_in, move_meals, open_farm, open_steady_farm, put_unused,
  serve_meal, standard_plan, stock, test_water, with_server,
}

with scenarios

test "a pond is fed only while a recent reading is within its limits" {
  with_server(() => {
    (mia, hal) = open_farm()
    expect helpers.feed(hal).text_at("error") == "not_stocked"
    crop = stock(mia)
    expect helpers.feed(hal).text_at("error") == "untested"

    for (reading, code) in [
      (`{"oxygen":6,"celsius":23}`, "too_cold"),
      (`{"oxygen":6,"celsius":34}`, "too_hot"),
      (`{"oxygen":3.99,"celsius":28}`, "low_oxygen"),
    ] {
      _ = hal.post("/ponds/north/water", reading)
      expect helpers.feed(hal).text_at("error") == code
    }

    expect test_water(hal, 6, confirmed: true).status() == 200
    wait(31m)
    expect helpers.feed(hal).text_at("error") == "untested"
    expect hal.get("/crops/{crop}/feedings").int_at("feedings.size") == 0

    _ = test_water(hal, 4)
    expect helpers.feed(hal).int_at("feed.issued_g") == 10_000
    expect helpers.feed(hal).text_at("error") == "no_meal_due"
    expect hal.get("/crops/{crop}/feedings").json_at("feedings.0.reading.oxygen") == "4.00"
  })
}

test "when two hands reach a pond together, only one feeds it" {
  with_server(() => {
    (mia, hal) = open_farm()
    _ = add_hand(mia, "ida")
    hands = [hal, log_in("ida")]
    crop = stock(mia)
    _ = test_water(hal, 6)

    statuses = simulate(only: [], () => tasks.map_index(2, i => helpers.feed(hands[i]).status()))
    expect statuses.sorted() == [201, 409]
    expect hal.get("/crops/{crop}/feedings").int_at("feedings.size") == 1
  })
}

test "whatever fails, a confirmed feeding is kept, and a retry gets the same one" {
  with_server(() => {
    (mia, hal) = open_farm()
    crop = stock(mia)
    _ = test_water(hal, 6)
    careful = hal.with_header("idempotency-key", "breakfast")

    first = simulate(() => helpers.feed(careful))
    if first.end is :status(201) {
      expect hal.get("/crops/{crop}/feedings").text_at("feedings.0.id") == first.text_at("id")
    }

    retry = helpers.feed(careful)
    saved = hal.get("/crops/{crop}/feedings")
    expect saved.int_at("feedings.size") == 1
      and saved.text_at("feedings.0.id") == retry.text_at("id")

    // The pond's note of the meal was saved with it.
    _ = harvest(mia, crop)
    _ = stock(mia)
    expect serve_meal(hal).text_at("error") == "no_meal_due"
  })
}

test "a pond below its oxygen limit gets no feed, however empty its trays were" {
  with_server(() => {
    (mia, hal) = open_farm()
    _ = stock(mia)
    id = serve_meal(hal).text_at("id")
    wait(130m)
    _ = lift_trays(hal, id, [0, 0, 0])
    wait(4h)
    _ = test_water(hal, 3)
    expect helpers.feed(hal).text_at("error") == "low_oxygen"
  })
}

test "correcting a stocking doesn't bring back a meal that was given" {
  with_server(() => {
    (mia, hal) = open_farm()
    mistyped = stock(mia)
    expect serve_meal(hal).status() == 201
    _ = harvest(mia, mistyped)
    _ = stock(mia)
    expect hal.get("/next").text_at("until") == "2027-03-01T15:00:00.000Z"
    expect serve_meal(hal).text_at("error") == "no_meal_due"

    wait(6h)
    expect serve_meal(hal).status() == 201
  })
}

test "moving a meal that was given doesn't bring it back" {
  with_server(() => {
    (mia, hal) = open_farm()
    _ = stock(mia)
    wait(6h + 1m)
    id = serve_meal(hal).text_at("id")
    move_meals(mia, ["03:00", "09:00", "15:30", "21:00"])
    wait(121m)
    _ = lift_trays(hal, id, [5])
    expect serve_meal(hal).text_at("error") == "no_meal_due"

    move_meals(mia, ["03:00", "09:00", "18:30", "21:00"])
    expect hal.get("/next").text_at("until") == "2027-03-01T21:00:00.000Z"
    wait(90m)
    expect serve_meal(hal).text_at("error") == "no_meal_due"
    wait(150m)
    expect serve_meal(hal).status() == 201
  })
}

test "a meal that's added or brought forward after a feeding is given at its new time" {
  with_server(() => {
    (mia, hal) = open_farm()
    _ = stock(mia)
    _ = serve_meal(hal)
    move_meals(mia, ["03:00", "09:00", "12:00", "21:00"])
    wait(3h)
    expect serve_meal(hal).status() == 201
  })
}

test "a pond that's stocked again while two hands reach it is still fed once" {
  with_server(() => {
    (mia, hal) = open_farm()
    first = stock(mia)
    _ = test_water(hal, 6)

    replies = simulate(only: [], () => tasks.map_index(3, i => {
      if i > 0 { return helpers.feed(hal) }
      _ = harvest(mia, first)
      _ = stock(mia)
      helpers.feed(mia)
    }))

    expect replies.map(reply => reply.status()).sorted() == [201, 409, 409]
    crops = hal.get("/ponds/north/crops")
    expect crops.int_at("crops.0.feed.issued_g") + crops.int_at("crops.1.feed.issued_g") == 10_000
  })
}

test "a feeding that races a low reading either comes first or is refused" {
  with_server(() => {
    (mia, hal) = open_farm()
    _ = stock(mia)
    _ = test_water(hal, 6)

    (fed, tested) =
      simulate(only: [], () => tasks.all(() => helpers.feed(hal), () => test_water(mia, 2)))
    expect tested.status() == 200 and hal.get("/ponds/north").text_at("water") == "low_oxygen"
    if fed.status() == 201 {
      expect fed.json_at("reading.oxygen") == "6.00"
    } else {
      expect fed.text_at("error") == "low_oxygen"
    }
  })
}

test "a pond that was fed under a fast clock waits for that time, unless it's given a new name" {
  with_server(() => {
    (mia, hal) = open_farm()
    crop = stock(mia)
    scenarios.move_clock(24h * 20)
    expect serve_meal(hal).status() == 201
    scenarios.move_clock(-24h * 20 + 6h + 1m)
    _ = harvest(mia, crop)
    _ = stock(mia)
    expect serve_meal(hal).text_at("error") == "no_meal_due"
    expect hal.get("/next").text_at("until") == "2027-03-21T15:00:00.000Z"

    _ = mia.put("/ponds/north-2", json.encode(standard_plan()))
    _ = stock(mia, "north-2")
    expect serve_meal(hal, "north-2").int_at("feed.issued_g") == 10_000
  })
}

test "a feeding that names its own grams is refused, and the meal is still due" {
  with_server(() => {
    (_, hal, crop) = open_steady_farm()
    go_to("07:00")
    _ = test_water(hal, 6)
    expect hal.post("/ponds/north/feedings", `{"issued_g": 500}`).status() == 400
    expect hal.get("/crops/{crop}/feedings").int_at("feedings.size") == 0
    expect hal.post("/ponds/north/feedings", each("", `{}`)).int_at("feed.issued_g") == 10_000
  })
}

test "a feeding that's retried after a low reading gets its first reply, and can be returned" {
  with_server(() => {
    (_, hal, crop) = open_steady_farm()
    go_to("07:00")
    _ = test_water(hal, 6)
    careful = hal.with_header("idempotency-key", "breakfast")
    first = helpers.feed(careful)
    expect test_water(hal, 1).status() == 200

    retry = helpers.feed(careful)
    expect retry.status() == 201 and retry.body == first.body
    expect hal.get("/crops/{crop}/feedings").int_at("feedings.size") == 1
    expect put_unused(hal, first.text_at("id"), 10_000, 0).status() == 200
    expect hal.get("/crops/{crop}").json_at("feed")
      == `{"issued_g":10000,"given_g":0,"returned_g":10000,"spilled_g":0}`
  })
}
