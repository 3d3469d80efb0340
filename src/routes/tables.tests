import server/scenarios { TestClient, anonymous, day, kill, move_clock, start }
import ../feed_table { Band, DailyGrowth, FeedRate }
import ../helpers {
  go_to, harvest, lift_trays, log_in, meal_at, open_steady_farm, serve_meal, standard_table,
  with_server,
}

with scenarios

test "a table is saved, and survives a crash" {
  with_server(() => {
    mia = log_in("mia")
    expect mia.put("/tables/standard", json.encode(standard_table())).status() == 200

    kill()
    start([])
    expect mia.get("/tables").body == `{"tables":["standard"]}`
    expect json.decode<FeedTable>(mia.get("/tables/standard").body) == standard_table()
    expect mia.get("/tables/other").status() == 404
    expect anonymous().get("/tables/standard").status() == 401
  })
}

test "a table needs a plain name, and rows in rising order of weight" {
  with_server(() => {
    mia = log_in("mia")
    expect mia.put("/tables/Standard", json.encode(standard_table())).status() == 400

    row = `{"below_g":5,"feed_percent":6,"growth_g_per_day":0.1}`
    for rows in ["", "{row},{row}", row.replace("6", "0"), row.replace("0.1", "-0.1")] {
      expect mia.put("/tables/standard", "\{\"bands\":[{rows}]}").status() == 400
    }

    expect mia.get("/tables").int_at("tables.size") == 0
  })
}

fn set_table(manager: TestClient, feed_percent: FeedRate = 4, growth_g_per_day: DailyGrowth = 0) {
  rates = FeedTable { bands: [Band { below_g: 200, feed_percent, growth_g_per_day }] }
  expect manager.put("/tables/standard", json.encode(rates)).status() == 200
}

test "trays still count after the mistyped table that set their meal is mended" {
  with_server(() => {
    (mia, hal, crop) = open_steady_farm()
    _ = meal_at(hal, "07:00", 0, lifted_after: 125m)
    set_table(mia, feed_percent: 40)
    go_to("11:00")
    lunch = serve_meal(hal)
    expect lunch.int_at("feed.issued_g") == 105_000

    set_table(mia, feed_percent: 4)
    go_to("13:05")
    expect lift_trays(hal, lunch.text_at("id"), [90]).status() == 200
    expect hal.get("/crops/{crop}").json_at("appetite_percent") == "52.50"
    expect hal.get("/crops/{crop}/report").json_at("likely.survival_percent") == "88.81"
    expect meal_at(hal, "15:00").int_at("feed.issued_g") == 5_250
  })
}

test "a changed table changes the growth since the last weighing, but not after the harvest" {
  with_server(() => {
    (mia, hal, crop) = open_steady_farm()
    move_clock(day * 3)
    go_to("06:00")
    set_table(mia, growth_g_per_day: 0.5)
    expect hal.get("/crops/{crop}").json_at("estimated_weight_g") == "11.500"
    go_to("07:00")
    expect serve_meal(hal).int_at("feed.issued_g") == 11_500

    expect harvest(mia, crop).status() == 200
    set_table(mia, growth_g_per_day: 0)
    expect hal.get("/crops/{crop}").json_at("estimated_weight_g") == "11.500"
  })
}
