import server/scenarios { day, wait }
import ../helpers { go_to, meal_at, open_farm, open_steady_farm, test_water, with_server }

with scenarios

test "a crop grows by its table until it's harvested, and the pond can then be stocked again" {
  with_server(() => {
    (mia, hal) = open_farm()
    first = helpers.stock(mia)
    expect hal.get("/ponds/north").text_at("crop") == first
    expect mia.post("/ponds/north/crops", `{"count":5,"weight_g":1}`).text_at("error") == "stocked"

    wait(day * 5 + 1h)
    expect helpers.harvest(mia, first).json_at("estimated_weight_g") == "11.000"
    expect hal.get("/ponds/north").json_at("crop") == "null"

    second = helpers.stock(mia)
    expect helpers.harvest(mia, first).text_at("error") == "harvested"

    wait(day)
    crops = hal.get("/ponds/north/crops")
    expect [crops.text_at("crops.0.id"), crops.text_at("crops.1.id")] == [second, first]
    expect crops.json_at("crops.0.estimated_weight_g") == "10.200"
    expect hal.get("/crops/{first}").json_at("estimated_weight_g") == "11.000"
  })
}

test "a pond can't be stocked with no shrimp, or with shrimp that weigh nothing" {
  with_server(() => {
    (mia, _) = open_farm()
    expect mia.post("/ponds/north/crops", `{"count":0,"weight_g":1}`).status() == 400
    expect mia.post("/ponds/north/crops", `{"count":1,"weight_g":0}`).status() == 400
  })
}

test "the report begins with the first trays, and stands still after the harvest" {
  with_server(() => {
    (mia, hal) = open_farm()
    crop = helpers.stock(mia)
    feeding = helpers.serve_meal(hal).text_at("id")
    expect hal.get("/crops/{crop}/report").json_at("likely") == "null"
    expect hal.get("/crops/{crop}/report").json_at("growth.g_per_week") == "null"

    wait(130m)
    _ = helpers.lift_trays(hal, feeding, [0])
    expect hal.get("/crops/{crop}/report").json_at("likely.feed_kg_per_kg_gained") == "null"
    wait(day)
    _ = helpers.harvest(mia, crop)
    expect helpers.lift_trays(hal, feeding, [0]).text_at("error") == "harvested"
    report = hal.get("/crops/{crop}/report")
    expect report.json_at("growth.g_per_week") == "1.400"
    expect report.json_at("likely.gained_kg") == "20.000"
    expect report.json_at("likely.feed_kg_per_kg_gained") == "0.50"

    wait(day * 7)
    expect hal.get("/crops/{crop}/report").body == report.body
  })
}

test "shrimp that empty their trays while a cut wears off aren't reported as dying" {
  with_server(() => {
    (mia, hal) = open_farm()
    crop = helpers.stock(mia)
    _ = meal_at(hal, "15:00", 60)
    for at in ["21:00", "03:00", "09:00", "15:00", "21:00", "03:00", "09:00"] {
      _ = meal_at(hal, at, 0)
    }

    // Only the one poor meal counts against them.
    expect hal.get("/crops/{crop}/report").json_at("likely.survival_percent") == "92.50"

    // The next is the table's whole ration again, and they eat all of it.
    _ = meal_at(hal, "15:00", 0)
    expect hal.get("/crops/{crop}/report").json_at("likely.survival_percent") == "93.43"
  })
}

test "feed that was spilled or returned isn't counted as eaten" {
  with_server(() => {
    (mia, hal) = open_farm()
    crop = helpers.stock(mia)
    id = helpers.serve_meal(hal).text_at("id")
    _ = helpers.put_unused(hal, id, 400, 600)
    wait(130m)
    _ = helpers.lift_trays(hal, id, [20])

    // They ate 7,200 g of the table's 10,000 g, and that counts for an eighth.
    expect hal.get("/crops/{crop}/report").json_at("likely.survival_percent") == "96.50"
  })
}

test "a harvest that says it isn't final is refused, and the crop goes on growing" {
  with_server(() => {
    (mia, hal, crop) = open_steady_farm()
    go_to("07:00")
    partial = `{"total_kg": 300, "mean_weight_g": 10, "final": false}`
    expect mia.post("/crops/{crop}/harvest", partial).status() == 400
    expect hal.get("/crops/{crop}").json_at("harvested_at") == "null"
    expect hal.get("/crops/{crop}/catches").int_at("catches.size") == 0

    _ = test_water(hal, 6)
    expect helpers.feed(hal).status() == 201
    expect mia.post("/crops/{crop}/harvest", each("", `{}`, " \{ }\n")).status() == 200
  })
}
