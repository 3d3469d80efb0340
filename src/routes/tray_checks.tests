// Checking a meal's trays.
import json
import tasks
import server/scenarios { wait }
import ../helpers {
  lift_trays, meals_at, open_farm, put_unused, serve_meal, standard_plan, stock, with_server,
}
import ../pond { Plan }

with scenarios

// Feeds at 09:00, lifts the trays after `delay`, and expects `ration_g` at 15:00.
fn expect_next_ration(delay: Duration, left: List<Int>, timing: Str, ration_g: Int) {
  with_server(() => {
    (mia, hal) = open_farm()
    _ = stock(mia)
    id = serve_meal(hal).text_at("id")
    wait(delay)
    expect lift_trays(hal, id, left).text_at("trays.timing") == timing
    wait(6h - delay)
    expect serve_meal(hal).int_at("feed.issued_g") == ration_g
  })
}

test "the next ration follows the trays, but rises only if they're on time" {
  expect_next_ration(121m, [0, 0], "on_time", 10_500)
  expect_next_ration(149m, [20, 20], "on_time", 9_000)
  expect_next_ration(119m, [0, 0], "early", 10_000)
  expect_next_ration(151m, [0, 0], "late", 10_000)
  expect_next_ration(151m, [40, 40], "late", 7_500)
}

test "neither a second look nor a wider window lets untimely trays raise a ration" {
  with_server(() => {
    (mia, hal) = open_farm()
    crop = stock(mia)
    first = serve_meal(hal).text_at("id")
    _ = lift_trays(hal, first, [90])
    wait(130m)
    expect lift_trays(hal, first, [0]).text_at("trays.timing") == "disturbed"

    wait(4h)
    second = serve_meal(hal).text_at("id")
    wait(3h)
    var plan = standard_plan()
    plan.tray_window.closes_after_minutes = 300
    _ = mia.put("/ponds/north", json.encode(plan))
    expect lift_trays(hal, second, [0]).text_at("trays.timing") == "late"
    expect hal.get("/crops/{crop}").json_at("appetite_percent") == "100.00"
  })
}

test "a meal waits for the last one's trays, until their window closes" {
  with_server(() => {
    (mia, hal) = open_farm()
    _ = mia.put("/ponds/north", json.encode(Plan {
      ..standard_plan(),
      meals: meals_at(["09:00", "11:00"]),
    }))

    _ = stock(mia)
    first = serve_meal(hal).text_at("id")
    wait(130m)
    expect serve_meal(hal).text_at("error") == "trays_first"
    wait(21m)
    second = serve_meal(hal).text_at("id")
    expect lift_trays(hal, first, [0]).text_at("error") == "fed_again"

    expect lift_trays(hal, second, []).status() == 400
    _ = put_unused(hal, second, 20_000, 0)
    expect lift_trays(hal, second, [0]).text_at("error") == "nothing_given"
  })
}

test "when two hands check the same trays together, they count once" {
  with_server(() => {
    (mia, hal) = open_farm()
    crop = stock(mia)
    id = serve_meal(hal).text_at("id")
    wait(130m)
    hands = [hal, mia]
    statuses =
      simulate(only: [], () => tasks.map_index(2, i => lift_trays(hands[i], id, [0]).status()))
    expect statuses.sorted() == [200, 409]
    expect hal.get("/crops/{crop}").json_at("appetite_percent") == "105.00"
  })
}
