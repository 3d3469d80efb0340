import server/scenarios { anonymous, kill, start }
import ../helpers { log_in, standard_table, with_server }

with scenarios

test "a table is saved, and survives a crash" {
  with_server(() => {
    mia = log_in("mia")
    expect mia.put("/tables/standard", json.encode(standard_table())).status() == 200

    kill()
    start([])
    expect mia.get("/tables").body == `{"tables":["standard"]}`
    expect json.decode<FeedTable>(mia.get("/tables/standard").body) == standard_table()
    expect mia.get("/tables/other").status() == 404
    expect anonymous().get("/tables/standard").status() == 401
  })
}

test "a table needs a plain name, and rows in rising order of weight" {
  with_server(() => {
    mia = log_in("mia")
    expect mia.put("/tables/Standard", json.encode(standard_table())).status() == 400

    row = `{"below_g":5,"feed_percent":6,"growth_g_per_day":0.1}`
    for rows in ["", "{row},{row}", row.replace("6", "0"), row.replace("0.1", "-0.1")] {
      expect mia.put("/tables/standard", "\{\"bands\":[{rows}]}").status() == 400
    }

    expect mia.get("/tables").int_at("tables.size") == 0
  })
}
