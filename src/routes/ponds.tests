import json
import tasks
import server/scenarios { TestClient, kill, start, wait }
import ../helpers {
  daytime_meals, feed, go_to, meals_at, open_farm, open_steady_farm, standard_plan, test_water,
  with_server,
}

with scenarios

test "a hand's reading is judged by the pond's limits, until it's too old" {
  with_server(() => {
    (mia, hal) = open_farm()
    expect hal.get("/ponds/north").text_at("water") == "untested"
    expect test_water(hal, 3.5).text_at("water") == "low_oxygen"

    var plan = standard_plan()
    plan.limits.min_oxygen = 3
    expect mia.put("/ponds/north", json.encode(plan)).text_at("water") == "fit"

    wait(31m)
    expect hal.get("/ponds").text_at("ponds.0.water") == "untested"
    expect test_water(hal, 5, pond: "south").status() == 404
  })
}

test "a plan needs a table that exists, limits that can be met and meals in order" {
  with_server(() => {
    (mia, _) = open_farm()
    plan = json.encode(standard_plan())
    expect mia.put("/ponds/south", plan.replace("standard", "other")).text_at("error") == "no_table"
    expect mia.put("/ponds/south", plan.replace("33.00", "23.00")).status() == 400
    expect mia.put("/ponds/south", plan.replace("09:00", "03:00")).status() == 400
    expect mia.put("/ponds/south", plan.replace("09:00", "04:59")).text_at("error")
      == "meals_too_close"
    expect mia.get("/ponds/south").status() == 404
  })
}

test "a good reading that stalled on its way doesn't replace a later, low one" {
  with_server(() => {
    (mia, hal, _) = open_steady_farm()
    go_to("07:00")
    (stalled, low) = tasks.all(
      () => test_water(hal.with_slow_body(25s), 6),
      () => {
        _ = Timer.sleep(1s)
        test_water(mia, 1)
      },
    )

    expect low.status() == 200 and feed(hal).status() == 409
    expect stalled.status() == 409 and stalled.text_at("error") == "odd_reading"
  })
}

test "after a low reading, a good one has to be confirmed, even after a restart" {
  with_server(() => {
    (_, hal, _) = open_steady_farm()
    go_to("07:00")
    low = test_water(hal, 1)
    kill()
    start([])
    for (time, oxygen) in [("07:01", Oxygen(6)), ("07:02", Oxygen(4))] {
      go_to(time)
      refused = test_water(hal, oxygen)
      expect refused.status() == 409 and refused.text_at("error") == "odd_reading"
      expect ["1.00 mg/L", "{oxygen} mg/L"].all(
        figure => refused.text_at("message").contains(figure)
      )
    }

    expect hal.get("/ponds/north").json_at("reading") == low.json_at("reading")
    expect feed(hal).text_at("error") == "low_oxygen"

    go_to("07:03")
    expect test_water(hal, 6, confirmed: true).status() == 200
    expect feed(hal).int_at("feed.issued_g") == 10_000
  })
}

test "each low reading stands for its own half hour" {
  with_server(() => {
    (_, hal, _) = open_steady_farm()
    go_to("07:00")
    expect test_water(hal, 1).status() == 200
    go_to("07:20")
    expect test_water(hal, 3).status() == 200
    go_to("07:40")
    expect test_water(hal, 6).status() == 409

    go_to("07:51")
    expect hal.get("/next").text_at("task") == "test_water"
    expect test_water(hal, 6).status() == 200
    expect feed(hal).int_at("feed.issued_g") == 10_000
  })
}

test "water that was only too cold needs no confirming" {
  with_server(() => {
    (_, hal, _) = open_steady_farm()
    go_to("07:00")
    expect hal.post("/ponds/north/water", `{"oxygen":6,"celsius":20}`).status() == 200
    expect feed(hal).text_at("error") == "too_cold"
    go_to("07:01")
    expect test_water(hal, 6).text_at("water") == "fit"
  })
}

test "of a low reading and a good one that are sent together, the low one stands" {
  with_server(() => {
    (mia, hal, _) = open_steady_farm()
    go_to("07:00")
    (good, low) =
      simulate(only: [], () => tasks.all(() => test_water(hal, 6), () => test_water(mia, 1)))
    expect low.status() == 200 and feed(hal).text_at("error") == "low_oxygen"
    if good.status() != 200 { expect good.text_at("error") == "odd_reading" }
  })
}

fn set_oxygen_limit(manager: TestClient, min_oxygen: Oxygen) {
  var plan = Plan { ..standard_plan(), meals: meals_at(daytime_meals) }
  plan.limits.min_oxygen = min_oxygen
  expect manager.put("/ponds/north", json.encode(plan)).status() == 200
}

test "whether the last reading was low goes by the pond's present limit" {
  with_server(() => {
    (mia, hal, _) = open_steady_farm()
    go_to("07:00")
    expect test_water(hal, 6).status() == 200
    set_oxygen_limit(mia, 7)
    expect feed(hal).text_at("error") == "low_oxygen"
    expect test_water(hal, 8).text_at("error") == "odd_reading"

    set_oxygen_limit(mia, 6)
    expect test_water(hal, 8).status() == 200
    expect feed(hal).int_at("feed.issued_g") == 10_000
  })
}
