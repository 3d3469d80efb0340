import json
import server/scenarios { wait }
import ../helpers { open_farm, standard_plan, test_water, with_server }

with scenarios

test "a hand's reading is judged by the pond's limits, until it's too old" {
  with_server(() => {
    (mia, hal) = open_farm()
    expect hal.get("/ponds/north").text_at("water") == "untested"
    expect test_water(hal, 3.5).text_at("water") == "low_oxygen"

    var plan = standard_plan()
    plan.limits.min_oxygen = 3
    expect mia.put("/ponds/north", json.encode(plan)).text_at("water") == "fit"

    wait(31m)
    expect hal.get("/ponds").text_at("ponds.0.water") == "untested"
    expect test_water(hal, 5, pond: "south").status() == 404
  })
}

test "a plan needs a table that exists, limits that can be met and meals in order" {
  with_server(() => {
    (mia, _) = open_farm()
    plan = json.encode(standard_plan())
    expect mia.put("/ponds/south", plan.replace("standard", "other")).text_at("error") == "no_table"
    expect mia.put("/ponds/south", plan.replace("33.00", "23.00")).status() == 400
    expect mia.put("/ponds/south", plan.replace("09:00", "03:00")).status() == 400
    expect mia.put("/ponds/south", plan.replace("09:00", "04:59")).text_at("error")
      == "meals_too_close"
    expect mia.get("/ponds/south").status() == 404
  })
}
