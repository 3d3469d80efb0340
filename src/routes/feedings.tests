import tasks
import server/scenarios { wait }
import ../helpers { put_unused, add_hand, log_in, open_farm, stock, test_water, with_server }

with scenarios

test "a pond is fed only while a recent reading is within its limits" {
  with_server(() => {
    (mia, hal) = open_farm()
    expect helpers.feed(hal).text_at("error") == "not_stocked"
    crop = stock(mia)
    expect helpers.feed(hal).text_at("error") == "untested"

    for (reading, code) in [
      (`{"oxygen":3.99,"celsius":28}`, "low_oxygen"),
      (`{"oxygen":6,"celsius":23}`, "too_cold"),
      (`{"oxygen":6,"celsius":34}`, "too_hot"),
    ] {
      _ = hal.post("/ponds/north/water", reading)
      expect helpers.feed(hal).text_at("error") == code
    }

    _ = test_water(hal, 6)
    wait(31m)
    expect helpers.feed(hal).text_at("error") == "untested"
    expect hal.get("/crops/{crop}/feedings").int_at("feedings.size") == 0

    _ = test_water(hal, 4)
    expect helpers.feed(hal).int_at("feed.issued_g") == 10_000
    expect helpers.feed(hal).text_at("error") == "no_meal_due"
    expect hal.get("/crops/{crop}/feedings").json_at("feedings.0.reading.oxygen") == "4.00"
  })
}

test "when two hands reach a pond together, only one feeds it" {
  with_server(() => {
    (mia, hal) = open_farm()
    _ = add_hand(mia, "ida")
    hands = [hal, log_in("ida")]
    crop = stock(mia)
    _ = test_water(hal, 6)

    statuses = simulate(only: [], () => tasks.map_index(2, i => helpers.feed(hands[i]).status()))
    expect statuses.sorted() == [201, 409]
    expect hal.get("/crops/{crop}/feedings").int_at("feedings.size") == 1
  })
}

test "whatever fails, a confirmed feeding is kept, and a retry gets the same one" {
  with_server(() => {
    (mia, hal) = open_farm()
    crop = stock(mia)
    _ = test_water(hal, 6)
    careful = hal.with_header("idempotency-key", "breakfast")

    first = simulate(() => helpers.feed(careful))
    if first.end is :status(201) {
      expect hal.get("/crops/{crop}/feedings").text_at("feedings.0.id") == first.text_at("id")
    }

    retry = helpers.feed(careful)
    saved = hal.get("/crops/{crop}/feedings")
    expect saved.int_at("feedings.size") == 1
      and saved.text_at("feedings.0.id") == retry.text_at("id")
  })
}

test "returned and spilled feed comes off what was given, and the crop's totals follow" {
  with_server(() => {
    (mia, hal) = open_farm()
    crop = stock(mia)
    _ = test_water(hal, 6)
    first = helpers.feed(hal).text_at("id")
    expect put_unused(hal, first, 700, 50).json_at("feed")
      == `{"issued_g":10000,"given_g":9250,"returned_g":700,"spilled_g":50}`
    expect put_unused(hal, first, 10_000, 1).text_at("error") == "more_than_issued"
    expect put_unused(hal, first, 1 << 56, 1 << 56).text_at("error") == "more_than_issued"
    expect put_unused(hal, first, -1, 0).status() == 400

    wait(6h)
    _ = test_water(hal, 6)
    _ = put_unused(hal, helpers.feed(hal).text_at("id"), 9_000, 1_000)
    expect hal.get("/crops/{crop}").json_at("feed")
      == `{"issued_g":20000,"given_g":9250,"returned_g":9700,"spilled_g":1050}`
  })
}

test "once the oxygen falls, feed can be brought back, but no more can be given" {
  with_server(() => {
    (mia, hal) = open_farm()
    _ = stock(mia)
    _ = test_water(hal, 6)
    id = helpers.feed(hal).text_at("id")
    _ = test_water(hal, 2)
    expect put_unused(hal, id, 8_000, 0).int_at("feed.given_g") == 2_000
    expect put_unused(hal, id, 7_000, 1_000).int_at("feed.given_g") == 2_000
    expect put_unused(hal, id, 6_999, 1_000).text_at("error") == "low_oxygen"

    _ = test_water(hal, 6)
    expect put_unused(hal, id, 800, 0).int_at("feed.given_g") == 9_200
  })
}

test "a manager can account for a hand's feed, and another hand can't" {
  with_server(() => {
    (mia, hal) = open_farm()
    _ = add_hand(mia, "ida")
    _ = stock(mia)
    _ = test_water(hal, 6)
    id = helpers.feed(hal).text_at("id")
    expect put_unused(log_in("ida"), id, 0, 100).status() == 403
    expect put_unused(mia, id, 0, 100).status() == 200
  })
}
