import json
import tasks
import server/scenarios { TestClient, kill, move_clock, start, wait }
import ../helpers {
  add_hand, correct_check, go_to, harvest, id_of, lift_trays, log_in, meal_at, meals_at, move_meals,
  net_sample, open_farm, open_steady_farm, partial_catch, put_unused, serve_meal, standard_plan,
  stock, test_water, with_server,
}
import ../pond { Plan }

with scenarios

test "a pond is fed only while a recent reading is within its limits" {
  with_server(() => {
    (mia, hal) = open_farm()
    expect helpers.feed(hal).text_at("error") == "not_stocked"
    crop = stock(mia)
    expect helpers.feed(hal).text_at("error") == "untested"

    for (reading, code) in [
      (`{"oxygen":6,"celsius":23}`, "too_cold"),
      (`{"oxygen":6,"celsius":34}`, "too_hot"),
      (`{"oxygen":3.99,"celsius":28}`, "low_oxygen"),
    ] {
      _ = hal.post("/ponds/north/water", reading)
      expect helpers.feed(hal).text_at("error") == code
    }

    expect test_water(hal, 6, confirmed: true).status() == 200
    wait(31m)
    expect helpers.feed(hal).text_at("error") == "untested"
    expect hal.get("/crops/{crop}/feedings").int_at("feedings.size") == 0

    _ = test_water(hal, 4)
    expect helpers.feed(hal).int_at("feed.issued_g") == 10_000
    expect helpers.feed(hal).text_at("error") == "no_meal_due"
    expect hal.get("/crops/{crop}/feedings").json_at("feedings.0.reading.oxygen") == "4.00"
  })
}

test "when two hands reach a pond together, only one feeds it" {
  with_server(() => {
    (mia, hal) = open_farm()
    _ = add_hand(mia, "ida")
    hands = [hal, log_in("ida")]
    crop = stock(mia)
    _ = test_water(hal, 6)

    statuses = simulate(only: [], () => tasks.map_index(2, i => helpers.feed(hands[i]).status()))
    expect statuses.sorted() == [201, 409]
    expect hal.get("/crops/{crop}/feedings").int_at("feedings.size") == 1
  })
}

test "whatever fails, a confirmed feeding is kept, and a retry gets the same one" {
  with_server(() => {
    (mia, hal) = open_farm()
    crop = stock(mia)
    _ = test_water(hal, 6)
    careful = hal.with_header("idempotency-key", "breakfast")

    first = simulate(() => helpers.feed(careful))
    if first.end is :status(201) {
      expect hal.get("/crops/{crop}/feedings").text_at("feedings.0.id") == first.text_at("id")
    }

    retry = helpers.feed(careful)
    saved = hal.get("/crops/{crop}/feedings")
    expect saved.int_at("feedings.size") == 1
      and saved.text_at("feedings.0.id") == retry.text_at("id")

    // The pond's note of the meal was saved with it.
    _ = harvest(mia, crop)
    _ = stock(mia)
    expect serve_meal(hal).text_at("error") == "no_meal_due"
  })
}

test "returned and spilled feed comes off what was given, and the crop's totals follow" {
  with_server(() => {
    (mia, hal) = open_farm()
    crop = stock(mia)
    _ = test_water(hal, 6)
    first = helpers.feed(hal).text_at("id")
    expect put_unused(hal, first, 700, 50).json_at("feed")
      == `{"issued_g":10000,"given_g":9250,"returned_g":700,"spilled_g":50}`
    expect put_unused(hal, first, 10_000, 1).text_at("error") == "more_than_issued"
    expect put_unused(hal, first, 1 << 56, 1 << 56).text_at("error") == "more_than_issued"
    expect put_unused(hal, first, -1, 0).status() == 400

    wait(6h)
    _ = test_water(hal, 6)
    _ = put_unused(hal, helpers.feed(hal).text_at("id"), 9_000, 1_000)
    expect hal.get("/crops/{crop}").json_at("feed")
      == `{"issued_g":20000,"given_g":9250,"returned_g":9700,"spilled_g":1050}`
  })
}

test "once the oxygen falls, feed can be brought back, but no more can be given" {
  with_server(() => {
    (mia, hal) = open_farm()
    _ = stock(mia)
    _ = test_water(hal, 6)
    id = helpers.feed(hal).text_at("id")
    _ = test_water(hal, 2)
    expect put_unused(hal, id, 8_000, 0).int_at("feed.given_g") == 2_000
    expect put_unused(hal, id, 7_000, 1_000).int_at("feed.given_g") == 2_000
    expect put_unused(hal, id, 6_999, 1_000).text_at("error") == "low_oxygen"

    _ = test_water(hal, 6, confirmed: true)
    expect put_unused(hal, id, 800, 0).int_at("feed.given_g") == 9_200
  })
}

test "a manager can account for a hand's feed, and another hand can't" {
  with_server(() => {
    (mia, hal) = open_farm()
    _ = add_hand(mia, "ida")
    _ = stock(mia)
    _ = test_water(hal, 6)
    id = helpers.feed(hal).text_at("id")
    expect put_unused(log_in("ida"), id, 0, 100).status() == 403
    expect put_unused(mia, id, 0, 100).status() == 200
  })
}

// Feeds at 09:00, lifts the trays after `delay`, and expects `ration_g` at 15:00.
fn expect_next_ration(delay: Duration, left: List<Int>, timing: Str, ration_g: Int) {
  with_server(() => {
    (mia, hal) = open_farm()
    _ = stock(mia)
    id = serve_meal(hal).text_at("id")
    wait(delay)
    expect lift_trays(hal, id, left).text_at("trays.timing") == timing
    wait(6h - delay)
    expect serve_meal(hal).int_at("feed.issued_g") == ration_g
  })
}

test "the next ration follows the trays, but rises only if they're on time" {
  expect_next_ration(121m, [0, 0], "on_time", 10_500)
  expect_next_ration(149m, [20, 20], "on_time", 9_000)
  expect_next_ration(119m, [0, 0], "early", 10_000)
  expect_next_ration(151m, [0, 0], "late", 10_000)
  expect_next_ration(151m, [40, 40], "late", 7_500)
}

test "a pond below its oxygen limit gets no feed, however empty its trays were" {
  with_server(() => {
    (mia, hal) = open_farm()
    _ = stock(mia)
    id = serve_meal(hal).text_at("id")
    wait(130m)
    _ = lift_trays(hal, id, [0, 0, 0])
    wait(4h)
    _ = test_water(hal, 3)
    expect helpers.feed(hal).text_at("error") == "low_oxygen"
  })
}

test "neither a second look nor a wider window lets untimely trays raise a ration" {
  with_server(() => {
    (mia, hal) = open_farm()
    crop = stock(mia)
    first = serve_meal(hal).text_at("id")
    _ = lift_trays(hal, first, [90])
    wait(130m)
    expect lift_trays(hal, first, [0]).text_at("trays.timing") == "disturbed"

    wait(4h)
    second = serve_meal(hal).text_at("id")
    wait(3h)
    var plan = standard_plan()
    plan.tray_window.closes_after_minutes = 300
    _ = mia.put("/ponds/north", json.encode(plan))
    expect lift_trays(hal, second, [0]).text_at("trays.timing") == "late"
    expect hal.get("/crops/{crop}").json_at("appetite_percent") == "100.00"
  })
}

test "a meal waits for the last one's trays, until their window closes" {
  with_server(() => {
    (mia, hal) = open_farm()
    _ = mia.put("/ponds/north", json.encode(Plan {
      ..standard_plan(),
      meals: meals_at(["09:00", "11:00"]),
    }))

    _ = stock(mia)
    first = serve_meal(hal).text_at("id")
    wait(130m)
    expect serve_meal(hal).text_at("error") == "trays_first"
    wait(21m)
    second = serve_meal(hal).text_at("id")
    expect lift_trays(hal, first, [0]).text_at("error") == "fed_again"

    expect lift_trays(hal, second, []).status() == 400
    _ = put_unused(hal, second, 20_000, 0)
    expect lift_trays(hal, second, [0]).text_at("error") == "nothing_given"
  })
}

test "when two hands check the same trays together, they count once" {
  with_server(() => {
    (mia, hal) = open_farm()
    crop = stock(mia)
    id = serve_meal(hal).text_at("id")
    wait(130m)
    hands = [hal, mia]
    statuses =
      simulate(only: [], () => tasks.map_index(2, i => lift_trays(hands[i], id, [0]).status()))
    expect statuses.sorted() == [200, 409]
    expect hal.get("/crops/{crop}").json_at("appetite_percent") == "105.00"
  })
}

test "correcting a stocking doesn't bring back a meal that was given" {
  with_server(() => {
    (mia, hal) = open_farm()
    mistyped = stock(mia)
    expect serve_meal(hal).status() == 201
    _ = harvest(mia, mistyped)
    _ = stock(mia)
    expect hal.get("/next").text_at("until") == "2027-03-01T15:00:00.000Z"
    expect serve_meal(hal).text_at("error") == "no_meal_due"

    wait(6h)
    expect serve_meal(hal).status() == 201
  })
}

test "moving a meal that was given doesn't bring it back" {
  with_server(() => {
    (mia, hal) = open_farm()
    _ = stock(mia)
    wait(6h + 1m)
    id = serve_meal(hal).text_at("id")
    move_meals(mia, ["03:00", "09:00", "15:30", "21:00"])
    wait(121m)
    _ = lift_trays(hal, id, [5])
    expect serve_meal(hal).text_at("error") == "no_meal_due"

    move_meals(mia, ["03:00", "09:00", "18:30", "21:00"])
    expect hal.get("/next").text_at("until") == "2027-03-01T21:00:00.000Z"
    wait(90m)
    expect serve_meal(hal).text_at("error") == "no_meal_due"
    wait(150m)
    expect serve_meal(hal).status() == 201
  })
}

test "a meal that's added or brought forward after a feeding is given at its new time" {
  with_server(() => {
    (mia, hal) = open_farm()
    _ = stock(mia)
    _ = serve_meal(hal)
    move_meals(mia, ["03:00", "09:00", "12:00", "21:00"])
    wait(3h)
    expect serve_meal(hal).status() == 201
  })
}

test "a pond that's stocked again while two hands reach it is still fed once" {
  with_server(() => {
    (mia, hal) = open_farm()
    first = stock(mia)
    _ = test_water(hal, 6)

    replies = simulate(only: [], () => tasks.map_index(3, i => {
      if i > 0 { return helpers.feed(hal) }
      _ = harvest(mia, first)
      _ = stock(mia)
      helpers.feed(mia)
    }))

    expect replies.map(reply => reply.status()).sorted() == [201, 409, 409]
    crops = hal.get("/ponds/north/crops")
    expect crops.int_at("crops.0.feed.issued_g") + crops.int_at("crops.1.feed.issued_g") == 10_000
  })
}

test "a feeding that races a low reading either comes first or is refused" {
  with_server(() => {
    (mia, hal) = open_farm()
    _ = stock(mia)
    _ = test_water(hal, 6)

    (fed, tested) =
      simulate(only: [], () => tasks.all(() => helpers.feed(hal), () => test_water(mia, 2)))
    expect tested.status() == 200 and hal.get("/ponds/north").text_at("water") == "low_oxygen"
    if fed.status() == 201 {
      expect fed.json_at("reading.oxygen") == "6.00"
    } else {
      expect fed.text_at("error") == "low_oxygen"
    }
  })
}

test "a pond that was fed under a fast clock waits for that time, unless it's given a new name" {
  with_server(() => {
    (mia, hal) = open_farm()
    crop = stock(mia)
    scenarios.move_clock(24h * 20)
    expect serve_meal(hal).status() == 201
    scenarios.move_clock(-24h * 20 + 6h + 1m)
    _ = harvest(mia, crop)
    _ = stock(mia)
    expect serve_meal(hal).text_at("error") == "no_meal_due"
    expect hal.get("/next").text_at("until") == "2027-03-21T15:00:00.000Z"

    _ = mia.put("/ponds/north-2", json.encode(standard_plan()))
    _ = stock(mia, "north-2")
    expect serve_meal(hal, "north-2").int_at("feed.issued_g") == 10_000
  })
}

// Serves the 07:00 meal and checks its trays at 09:05. Returns the feeding's id.
fn checked_breakfast(hand: TestClient, left_percent: Int) -> Text {
  meal_at(hand, "07:00", left_percent, lifted_after: 125m).text_at("id")
}

// The crop's appetite and its likely survival.
fn estimates(client: TestClient, crop: Str) -> List<Text> {
  [
    client.get("/crops/{crop}").json_at("appetite_percent"),
    client.get("/crops/{crop}/report").json_at("likely.survival_percent"),
  ]
}

fn lunch_g(hand: TestClient) -> Int { meal_at(hand, "11:00").int_at("feed.issued_g") }

test "a mistyped check is put right, even after a restart" {
  with_server(() => {
    (_, hal, crop) = open_steady_farm()
    first = meal_at(hal, "07:00", 80, lifted_after: 125m)
    expect first.json_at("trays.corrected_at") == "null"
    expect estimates(hal, crop) == ["50.00", "90.00"]
    expect hal.get("/next").text_at("task") == "net_sample"

    kill()
    start([])
    go_to("09:10")
    right = correct_check(hal, first.text_at("id"), [8])
    expect right.status() == 200 and right.json_at("trays.left_percent") == "[8]"
    expect right.text_at("trays.at") == first.text_at("trays.at")
    expect right.text_at("trays.at").starts_with("2027-03-02T09:05")
    expect right.text_at("trays.corrected_at").starts_with("2027-03-02T09:10")
    expect right.text_at("trays.timing") == "on_time" and right.int_at("trays.change_percent") == 0
    expect hal.get("/crops/{crop}/feedings").json_at("feedings.0") == right.body
    expect estimates(hal, crop) == ["100.00", "99.00"]
    expect hal.get("/next").text_at("task") == "wait"
    expect lunch_g(hal) == 10_000
  })
}

test "a meal's trays count once, however often they're put right" {
  with_server(() => {
    (_, hal, crop) = open_steady_farm()
    id = checked_breakfast(hal, 0)
    for (left, appetite, survival) in [
      (0, "105.00", "100.00"),
      (30, "75.00", "96.25"),
      (0, "105.00", "100.00"),
    ] {
      move_clock(5m)
      expect correct_check(hal, id, [left]).status() == 200
      expect estimates(hal, crop) == [appetite, survival]
    }

    expect lunch_g(hal) == 10_500
  })
}

test "a manager can put a hand's check right, and another hand can't" {
  with_server(() => {
    (mia, hal, crop) = open_steady_farm()
    _ = add_hand(mia, "ida")
    id = checked_breakfast(hal, 0)
    go_to("10:00")
    expect correct_check(log_in("ida"), id, [40, 60]).status() == 403
    expect estimates(hal, crop) == ["105.00", "100.00"]

    right = correct_check(mia, id, [40, 60])
    expect right.status() == 200 and right.int_at("trays.change_percent") == -25
    expect right.text_at("trays.by") == id_of("hal", mia)
    expect estimates(hal, crop) == ["75.00", "93.75"]
    expect hal.get("/crops/{crop}").json_at("needs_sample") == "true"
    expect lunch_g(hal) == 7_500
  })
}

test "a check is saved under the name of the hand who sent it, whoever gave the meal" {
  is_looked_at_early = each(false, true)
  with_server(() => {
    (mia, hal, _) = open_steady_farm()
    ida_id = add_hand(mia, "ida")
    ida = log_in("ida")
    go_to("07:00")
    id = serve_meal(hal).text_at("id")
    if is_looked_at_early {
      expect lift_trays(mia, id, [90]).text_at("trays.by") == id_of("mia", mia)
    }

    go_to("09:35")
    expect lift_trays(ida, id, [80]).text_at("trays.by") == ida_id
    expect correct_check(hal, id, [0]).status() == 403

    go_to("10:55")
    right = correct_check(ida, id, [0])
    expect right.status() == 200 and right.text_at("trays.by") == ida_id
    expect right.json_at("trays.left_percent") == "[0]"
      and right.int_at("trays.change_percent") == -50
    expect lunch_g(hal) == 5_000
  })
}

test "a check that's put right to empty can be the fifth in a row" {
  with_server(() => {
    (_, hal, crop) = open_steady_farm()
    _ = meal_at(hal, "07:00", 80)
    for time in ["11:00", "15:00", "19:00", "07:00"] { _ = meal_at(hal, time, 0) }
    id = meal_at(hal, "11:00", 30).text_at("id")
    expect estimates(hal, crop)[0] == "45.57"

    move_clock(5m)
    expect correct_check(hal, id, [0]).int_at("trays.change_percent") == 20
    expect estimates(hal, crop)[0] == "72.91"
    expect meal_at(hal, "15:00").int_at("feed.issued_g") == 7_291
  })
}

test "a check that's put right is still the fair test that it was" {
  with_server(() => {
    (_, hal, crop) = open_steady_farm()
    id = checked_breakfast(hal, 30)
    go_to("09:08")
    expect put_unused(hal, id, 0, each(2_000, 10_000)).status() == 200
    go_to("09:10")
    expect correct_check(hal, id, [60]).status() == 200
    expect estimates(hal, crop) == ["50.00", "92.50"]
    expect lunch_g(hal) == 5_000
  })
}

test "only a final check can be put right, and only with real figures" {
  with_server(() => {
    (_, hal, _) = open_steady_farm()
    expect correct_check(hal, "unknown", [5]).status() == 404
    go_to("07:00")
    id = serve_meal(hal).text_at("id")
    expect correct_check(hal, id, [5]).text_at("error") == "not_checked"
    go_to("08:00")
    expect lift_trays(hal, id, [90]).text_at("trays.timing") == "early"
    expect correct_check(hal, id, [5]).text_at("error") == "not_checked"

    go_to("09:05")
    expect lift_trays(hal, id, [5]).status() == 200
    expect correct_check(hal, id, [101]).status() == 400
    expect correct_check(hal, id, []).status() == 400
    expect lift_trays(hal, id, [5]).text_at("error") == "already_checked"
  })
}

// In the reverse of their refusals' order.
type Closing = settled | thinned | fed_again | harvested

test "a sample, a catch, a meal or a harvest closes a check, whichever of the others came first" {
  (closing, is_alone) = (each(Closing.all), each(true, false))
  with_server(() => {
    (mia, hal, crop) = open_steady_farm()
    checked = meal_at(hal, "07:00", 5, lifted_after: 125m)
    for event in Closing.all {
      if event != closing and (is_alone or Int(event) > Int(closing)) { continue }
      match event {
        :settled => expect net_sample(hal, 100, 1_000).status() == 201
        :thinned => expect partial_catch(mia, crop, 100, 10).status() == 201
        :fed_again => _ = lunch_g(hal)
        :harvested => expect harvest(mia, crop).status() == 200
      }
    }

    before = estimates(hal, crop)
    refused = correct_check(hal, checked.text_at("id"), [60])
    expect refused.status() == 409 and refused.text_at("error") == closing.name
    expect hal.get("/crops/{crop}/feedings").body.contains(checked.body)
    expect estimates(hal, crop) == before
  })
}

test "a second look after the window raises no ration" {
  (first, change_percent, ration_g) = each((0, 5, 10_500), (5, 0, 10_000), (80, -50, 5_000))
  with_server(() => {
    (mia, hal, _) = open_steady_farm()
    id = checked_breakfast(hal, first)
    go_to("09:31")
    second = correct_check(each(hal, mia), id, [0])
    expect second.json_at("trays.left_percent") == "[0]"
    expect second.int_at("trays.change_percent") == change_percent
    expect lunch_g(hal) == ration_g
  })
}

test "a late check's cut can't be undone, even by a manager" {
  with_server(() => {
    (mia, hal, _) = open_steady_farm()
    id = meal_at(hal, "07:00", 80, lifted_after: 155m).text_at("id")
    go_to("10:55")
    right = correct_check(each(hal, mia), id, [0])
    expect right.status() == 200 and right.json_at("trays.left_percent") == "[0]"
    expect right.text_at("trays.timing") == "late" and right.int_at("trays.change_percent") == -50
    expect lunch_g(hal) == 5_000
  })
}

test "a late check can be made to cut more, and then goes back no further than its first figures" {
  with_server(() => {
    (_, hal, _) = open_steady_farm()
    id = meal_at(hal, "07:00", 30, lifted_after: 155m).text_at("id")
    expect correct_check(hal, id, [80]).int_at("trays.change_percent") == -50
    expect correct_check(hal, id, [0]).int_at("trays.change_percent") == -25
    expect lunch_g(hal) == 7_500
  })
}

test "a second look after the window doesn't raise likely survival, or soften a catch's cut" {
  with_server(() => {
    (mia, hal, crop) = open_steady_farm()
    id = checked_breakfast(hal, 80)
    go_to("10:00")
    expect correct_check(hal, id, [0]).status() == 200
    survival = estimates(hal, crop)[1]
    expect partial_catch(mia, crop, 600, 10).status() == 201
    expect (survival, lunch_g(hal)) == ("90.00", 1_667)
  })
}

test "the same figures again move nothing, whatever has been changed since the check" {
  (left, lifted_after) = (each(0, 30), each(130m, 160m))
  with_server(() => {
    (mia, hal, crop) = open_steady_farm()
    haul = partial_catch(mia, crop, 60, 10).text_at("id")
    _ = checked_breakfast(hal, 0)
    _ = net_sample(hal, 100, 600)
    id = meal_at(hal, "11:00", left, lifted_after).text_at("id")

    _ = put_unused(hal, id, 0, 5_000)
    _ = helpers.correct_catch(mia, haul, 30, 10)
    var rates = helpers.standard_table()
    rates.bands[0].below_g = 8
    rates.bands[0].feed_percent = 1
    expect mia.put("/tables/standard", json.encode(rates)).status() == 200

    paths = ["/crops/{crop}", "/crops/{crop}/report"]
    before = paths.map(path => hal.get(path).body)
    for _ in 0..2 {
      expect correct_check(hal, id, [left]).status() == 200
      expect paths.map(path => hal.get(path).body) == before
      move_clock(30m)
    }
  })
}

test "of corrections that are sent together, the one on record is the one that counts" {
  with_server(() => {
    (mia, hal, crop) = open_steady_farm()
    id = checked_breakfast(hal, 80)
    (senders, figures) = ([hal, mia, hal], [0, 30, 0])
    statuses = simulate(only: [], () => tasks.map_index(3, i => {
      correct_check(senders[i], id, [figures[i]]).status()
    }))

    expect statuses == [200, 200, 200]
    left = hal.get("/crops/{crop}/feedings").int_at("feedings.0.trays.left_percent.0")
    expect estimates(hal, crop) == if left == 0 { ["105.00", "100.00"] } else { ["75.00", "96.25"] }
  })
}

test "a correction that races a sample and a catch either comes first or is refused" {
  with_server(() => {
    (mia, hal, crop) = open_steady_farm()
    id = checked_breakfast(hal, 5)
    replies = simulate(only: [], () => tasks.map_index(3, i => match i {
      0 => correct_check(hal, id, [60])
      1 => net_sample(hal, 100, 1_000)
      else => partial_catch(mia, crop, 100, 10)
    }))

    expect replies[1].status() == 201 and replies[2].status() == 201
    is_saved = replies[0].status() == 200
    if not is_saved { expect replies[0].text_at("error") is "settled" | "thinned" }
    expect estimates(hal, crop)[1] == if is_saved { "92.50" } else { "99.37" }
  })
}

test "a feeding that names its own grams is refused, and the meal is still due" {
  with_server(() => {
    (_, hal, crop) = open_steady_farm()
    go_to("07:00")
    _ = test_water(hal, 6)
    expect hal.post("/ponds/north/feedings", `{"issued_g": 500}`).status() == 400
    expect hal.get("/crops/{crop}/feedings").int_at("feedings.size") == 0
    expect hal.post("/ponds/north/feedings", each("", `{}`)).int_at("feed.issued_g") == 10_000
  })
}

test "another hand is forbidden to put even an early check right, once there is one" {
  with_server(() => {
    (mia, hal, _) = open_steady_farm()
    _ = add_hand(mia, "ida")
    ida = log_in("ida")
    go_to("07:00")
    id = serve_meal(hal).text_at("id")
    unchecked = correct_check(ida, id, [5])
    expect unchecked.status() == 409 and unchecked.text_at("error") == "not_checked"

    go_to("08:00")
    expect lift_trays(hal, id, [90]).text_at("trays.timing") == "early"
    expect correct_check(ida, id, [5]).status() == 403
    for sender in [hal, mia] {
      expect correct_check(sender, id, [5]).text_at("error") == "not_checked"
    }
  })
}

test "a feeding that's retried after a low reading gets its first reply, and can be returned" {
  with_server(() => {
    (_, hal, crop) = open_steady_farm()
    go_to("07:00")
    _ = test_water(hal, 6)
    careful = hal.with_header("idempotency-key", "breakfast")
    first = helpers.feed(careful)
    expect test_water(hal, 1).status() == 200

    retry = helpers.feed(careful)
    expect retry.status() == 201 and retry.body == first.body
    expect hal.get("/crops/{crop}/feedings").int_at("feedings.size") == 1
    expect put_unused(hal, first.text_at("id"), 10_000, 0).status() == 200
    expect hal.get("/crops/{crop}").json_at("feed")
      == `{"issued_g":10000,"given_g":0,"returned_g":10000,"spilled_g":0}`
  })
}
