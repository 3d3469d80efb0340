import server/scenarios { day, move_clock, wait }
import ../helpers {
  go_to, lift_trays, meal_at, net_sample, open_farm, open_steady_farm, serve_meal, stock,
  with_server,
}

with scenarios

test "poor appetite asks for a sample, and the estimate then starts from the measured weight" {
  with_server(() => {
    (mia, hal) = open_farm()
    expect net_sample(hal, 100, 750).text_at("error") == "not_stocked"
    crop = stock(mia)
    feeding = serve_meal(hal).text_at("id")
    wait(130m)
    expect hal.get("/crops/{crop}").json_at("needs_sample") == "false"
    _ = lift_trays(hal, feeding, [30, 40])
    expect hal.get("/crops/{crop}").json_at("needs_sample") == "true"

    expect net_sample(hal, 1, 750).text_at("field") == "total_g"
    expect net_sample(hal, 0, 750).status() == 400
    expect net_sample(hal, 100, 750).json_at("mean_weight_g") == "7.500"
    expect hal.get("/crops/{crop}").json_at("needs_sample") == "false"
    expect hal.get("/crops/{crop}/samples").json_at("samples.0.estimated_weight_g") == "10.000"

    wait(4h)
    expect serve_meal(hal).int_at("feed.issued_g") == 7_500
    wait(day)
    expect hal.get("/crops/{crop}").json_at("estimated_weight_g") == "7.700"
  })
}

test "a pond that empties its trays at appetite's ceiling is asked for a sample" {
  with_server(() => {
    (mia, hal) = open_farm()
    crop = stock(mia)
    _ = meal_at(hal, "15:00")
    go_to("20:59")

    // A zero was left off, so the pond now gets under a third of what it ate.
    expect net_sample(hal, 100, 100, confirmed: true).status() == 201
    expect hal.get("/crops/{crop}").json_at("appetite_percent") == "200.00"
    for at in ["21:00", "03:00", "09:00", "15:00"] {
      expect hal.get("/crops/{crop}").json_at("needs_sample") == "false"
      expect meal_at(hal, at, 0).int_at("feed.issued_g") == 3_000
    }

    go_to("21:00")
    expect hal.get("/crops/{crop}").json_at("needs_sample") == "true"
  })
}

test "a mistyped sample can be put right just after the last fair trays stop counting" {
  with_server(() => {
    (mia, hal) = open_farm()
    _ = stock(mia)
    _ = meal_at(hal, "15:00")

    // The first sample is ten minutes inside the 48 hours, and the second is five outside.
    move_clock(48h - 10m)
    expect net_sample(hal, 100, 104, confirmed: true).status() == 201
    move_clock(15m)
    expect net_sample(hal, 100, 1_040, confirmed: true).status() == 201
    move_clock(4h)
    expect serve_meal(hal).int_at("feed.issued_g") == 10_400
  })
}

test "a sample of over twice or under half the estimate is refused, and changes nothing" {
  with_server(() => {
    (_, hal, crop) = open_steady_farm()
    for (body, mean) in [
      (`{"count":100,"total_g":10000}`, "100.000 g"),
      (`{"count":100,"total_g":2000.1}`, "20.001 g"),
      (`{"count":100,"total_g":499.9}`, "4.999 g"),
      (`{"count":100,"total_g":10000,"confirmed":false}`, "100.000 g"),
    ] {
      refused = hal.post("/ponds/north/samples", body)
      expect refused.status() == 409 and refused.text_at("error") == "odd_sample"
      message = refused.text_at("message")
      expect message.contains(mean) and message.contains("10.000 g")
    }

    expect hal.get("/crops/{crop}/samples").int_at("samples.size") == 0
    expect meal_at(hal, "07:00").int_at("feed.issued_g") == 10_000
  })
}

test "a sample of just twice or half is recorded, and so is any valid one that's confirmed" {
  (total_g, is_confirmed) = each((2_000, false), (500, false), (10_000, true), (1_000, true))
  with_server(() => {
    (_, hal, _) = open_steady_farm()
    expect net_sample(hal, 100, 50_001, confirmed: true).status() == 400
    saved = net_sample(hal, 100, total_g, confirmed: is_confirmed)
    expect saved.status() == 201
    expect meal_at(hal, "07:00").int_at("feed.issued_g") == 10 * total_g
  })
}

test "a sample is compared with the estimate as it has grown, and can be confirmed under its key" {
  with_server(() => {
    (mia, hal) = open_farm()
    _ = stock(mia)
    move_clock(day * 10 + 1m)
    careful = hal.with_header("idempotency-key", "net")
    expect net_sample(careful, 100, 599).text_at("message").contains("12.000 g")
    expect net_sample(careful, 100, 599, confirmed: true).status() == 201
  })
}
