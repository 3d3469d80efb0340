import tasks
import server/scenarios { wait }
import ../helpers { add_hand, log_in, open_farm, stock, test_water, with_server }

with scenarios

test "a pond is fed only while a recent reading is within its limits" {
  with_server(() => {
    (mia, hal) = open_farm()
    expect helpers.feed(hal).text_at("error") == "not_stocked"
    crop = stock(mia)
    expect helpers.feed(hal).text_at("error") == "untested"

    for (reading, code) in [
      (`{"oxygen":3.99,"celsius":28}`, "low_oxygen"),
      (`{"oxygen":6,"celsius":23}`, "too_cold"),
      (`{"oxygen":6,"celsius":34}`, "too_hot"),
    ] {
      _ = hal.post("/ponds/north/water", reading)
      expect helpers.feed(hal).text_at("error") == code
    }

    _ = test_water(hal, 6)
    wait(31m)
    expect helpers.feed(hal).text_at("error") == "untested"
    expect hal.get("/crops/{crop}/feedings").int_at("feedings.size") == 0

    _ = test_water(hal, 4)
    expect helpers.feed(hal).int_at("issued_g") == 10_000
    expect helpers.feed(hal).text_at("error") == "no_meal_due"
    expect hal.get("/crops/{crop}/feedings").json_at("feedings.0.reading.oxygen") == "4.00"
  })
}

test "when two hands reach a pond together, only one feeds it" {
  with_server(() => {
    (mia, hal) = open_farm()
    _ = add_hand(mia, "ida")
    hands = [hal, log_in("ida")]
    crop = stock(mia)
    _ = test_water(hal, 6)

    statuses = simulate(only: [], () => tasks.map_index(2, i => helpers.feed(hands[i]).status()))
    expect statuses.sorted() == [201, 409]
    expect hal.get("/crops/{crop}/feedings").int_at("feedings.size") == 1
  })
}

test "whatever fails, a confirmed feeding is kept, and a retry gets the same one" {
  with_server(() => {
    (mia, hal) = open_farm()
    crop = stock(mia)
    _ = test_water(hal, 6)
    careful = hal.with_header("idempotency-key", "breakfast")

    first = simulate(() => helpers.feed(careful))
    if first.end is :status(201) {
      expect hal.get("/crops/{crop}/feedings").text_at("feedings.0.id") == first.text_at("id")
    }

    retry = helpers.feed(careful)
    saved = hal.get("/crops/{crop}/feedings")
    expect saved.int_at("feedings.size") == 1
      and saved.text_at("feedings.0.id") == retry.text_at("id")
  })
}
