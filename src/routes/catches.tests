import json
import tasks
import server/scenarios { TestClient, day, kill, move_clock, start }
import ../catching { CatchWeight }
import ../feed_table { ShrimpWeight }
import ../helpers {
  correct_catch, correct_check, final_catch, go_to, harvest, id_of, lift_trays, log_in, meal_at,
  net_sample, open_farm_with_losses, open_steady_farm, partial_catch, put_unused, serve_meal, stock,
  with_server,
}

with scenarios

fn catches_of(client: TestClient, crop: Str) -> Int {
  client.get("/crops/{crop}/catches").int_at("catches.size")
}

fn report_at(client: TestClient, crop: Str, field: Str) -> Text {
  client.get("/crops/{crop}/report").json_at(field)
}

test "a manager's partial catch comes off the head count, and the ration follows" {
  with_server(() => {
    (mia, hal, crop) = open_steady_farm()
    expect report_at(hal, crop, "caught") == `{"count":0,"total_kg":0.000}`
    expect partial_catch(hal, crop, 360, 12).status() == 403
    saved = partial_catch(mia, crop, 360, 12)
    expect saved.status() == 201 and saved.int_at("count") == 30_000
    expect saved.json_at("total_kg") == "360.000" and saved.json_at("mean_weight_g") == "12.000"
    expect saved.json_at("final") == "false"
    expect saved.text_at("by") == id_of("mia", mia)
    expect saved.text_at("at").starts_with("2027-03-02T01:00")

    kill()
    start([])
    expect hal.get("/crops/{crop}/catches").json_at("catches") == "[{saved.body}]"
    expect correct_catch(hal, saved.text_at("id"), 300, 12).status() == 403
    shown = hal.get("/crops/{crop}")
    expect shown.int_at("stocked_count") == 100_000 and shown.int_at("head_count") == 70_000
    expect shown.json_at("appetite_percent") == "100.00"
    expect shown.json_at("estimated_weight_g") == "10.000"
    expect report_at(hal, crop, "caught") == `{"count":30000,"total_kg":360.000}`
    expect report_at(hal, crop, "likely") == "null" and report_at(hal, crop, "actual") == "null"
    expect meal_at(hal, "07:00").int_at("feed.issued_g") == 7_000
  })
}

test "catches are listed in pages, newest first" {
  with_server(() => {
    (mia, hal, crop) = open_steady_farm()
    ids = List.filled_by(3, _ => partial_catch(mia, crop, 1, 10).text_at("id"))
    page = hal.get("/crops/{crop}/catches?limit=2")
    expect [page.text_at("catches.0.id"), page.text_at("catches.1.id")] == [ids[2], ids[1]]
    rest = hal.get("/crops/{crop}/catches?limit=2&from={page.text_at("next")}")
    expect rest.text_at("catches.0.id") == ids[0] and rest.json_at("next") == "null"

    expect hal.get("/crops/unknown/catches").status() == 404
    expect partial_catch(mia, "unknown", 1, 10).status() == 404
  })
}

test "a partial catch of no shrimp or of all of them is refused, and changes nothing" {
  with_server(() => {
    (mia, hal, crop) = open_steady_farm()
    for (total_kg, mean_g) in [(-1.0, 10.0), (50_000_000.001, 10.0), (1.0, 0.0), (1.0, 500.001)] {
      body = json.object().put("total_kg", total_kg).put("mean_weight_g", mean_g).finish()
      expect mia.post("/crops/{crop}/catches", body).status() == 400
    }

    expect partial_catch(mia, crop, 0.004, 10).status() == 400
    refused = partial_catch(mia, crop, 1_000, 10)
    expect refused.status() == 409 and refused.text_at("error") == "more_than_stocked"
    expect partial_catch(mia, crop, 1_000, 10, confirmed: true).body == refused.body

    expect catches_of(hal, crop) == 0
    expect meal_at(hal, "07:00").int_at("feed.issued_g") == 10_000
  })
}

test "a harvested crop takes no partial catch, whatever else is wrong with it" {
  with_server(() => {
    (mia, hal, crop) = open_steady_farm()
    _ = harvest(mia, crop)
    expect partial_catch(mia, crop, 1, 10).text_at("error") == "harvested"
    expect partial_catch(mia, crop, 5_000, 30).text_at("error") == "harvested"
    expect catches_of(hal, crop) == 0
  })
}

test "of two catches that are sent together and would empty the pond, one is refused" {
  with_server(() => {
    (mia, hal, crop) = open_steady_farm()
    replies = simulate(only: [], () => tasks.map_index(2, _ => partial_catch(mia, crop, 600, 10)))
    expect replies.map(reply => reply.status()).sorted() == [201, 409]
    expect replies.any(reply => reply.contains("more_than_stocked"))
    expect catches_of(hal, crop) == 1 and hal.get("/crops/{crop}").int_at("head_count") == 40_000
  })
}

test "what was caught leaves the likely count, and still counts toward survival and gain" {
  with_server(() => {
    (mia, hal, crop) = open_farm_with_losses()
    expect report_at(hal, crop, "likely.count") == "80000"
    expect partial_catch(mia, crop, 750, 15).status() == 201
    if each(false, true) { expect net_sample(hal, 100, 1_250).status() == 201 }

    expect hal.get("/crops/{crop}").int_at("head_count") == 50_000
    expect report_at(hal, crop, "likely.survival_percent") == "80.00"
    expect report_at(hal, crop, "likely.count") == "30000"
    expect report_at(hal, crop, "likely.biomass_kg") == "375.000"
    expect report_at(hal, crop, "likely.gained_kg") == "125.000"
    expect report_at(hal, crop, "likely.feed_kg_per_kg_gained") == "0.08"
    expect hal.get("/crops/{crop}").json_at("appetite_percent") == "63.00"
    expect meal_at(hal, "11:00").int_at("feed.issued_g") == 3_938
  })
}

test "a catch's cut doesn't call for a sample" {
  with_server(() => {
    (mia, hal, crop) = open_farm_with_losses()
    _ = partial_catch(mia, crop, 750, 15)
    move_clock(day * 2)
    expect hal.get("/crops/{crop}").json_at("needs_sample") == "false"
  })
}

test "trays from before a partial catch are dropped, and the next meal's count as usual" {
  with_server(() => {
    (mia, hal, crop) = open_steady_farm()
    go_to("07:00")
    breakfast = serve_meal(hal).text_at("id")
    go_to("08:00")
    if each(false, true) { expect lift_trays(hal, breakfast, [90]).status() == 200 }
    expect partial_catch(mia, crop, 300, 10).status() == 201

    go_to(each("09:05", "09:45"))
    task = hal.get("/next")
    expect task.text_at("task") == "wait" and task.text_at("until") == "2027-03-02T11:00:00.000Z"
    refused = lift_trays(hal, breakfast, [80])
    expect refused.status() == 409 and refused.text_at("error") == "thinned"

    expect meal_at(hal, "11:00", left_percent: 0).int_at("feed.issued_g") == 7_000
    expect meal_at(hal, "15:00").int_at("feed.issued_g") == 7_350
  })
}

test "dropped trays hold up no meal" {
  with_server(() => {
    (mia, hal, crop) = open_steady_farm()
    go_to("08:55")
    _ = serve_meal(hal)
    go_to("11:00")
    expect serve_meal(hal).text_at("error") == "trays_first"
    _ = partial_catch(mia, crop, 300, 10)
    expect hal.get("/next").int_at("ration_g") == 7_000
    expect serve_meal(hal).int_at("feed.issued_g") == 7_000
  })
}

test "a check that would be refused anyway keeps its own refusal after a catch" {
  with_server(() => {
    (mia, hal, crop) = open_steady_farm()
    checked = meal_at(hal, "07:00").text_at("id")
    _ = partial_catch(mia, crop, 100, 10)
    expect lift_trays(hal, checked, [0]).text_at("error") == "already_checked"

    go_to("11:00")
    lunch = serve_meal(hal)
    returned = lunch.text_at("id")
    expect put_unused(hal, returned, lunch.int_at("feed.issued_g"), 0).status() == 200
    _ = partial_catch(mia, crop, 100, 10)
    expect lift_trays(hal, checked, [0]).text_at("error") == "fed_again"
    expect lift_trays(hal, returned, [0]).text_at("error") == "nothing_given"

    expect put_unused(hal, returned, 0, 0).status() == 200
    expect lift_trays(hal, returned, [0]).text_at("error") == "thinned"
    _ = harvest(mia, crop)
    expect lift_trays(hal, returned, [0]).text_at("error") == "harvested"
  })
}

test "a tray check that races a catch either comes first or is refused" {
  with_server(() => {
    (mia, hal, crop) = open_steady_farm()
    go_to("07:00")
    breakfast = serve_meal(hal).text_at("id")
    move_clock(130m)
    (checked, caught) = simulate(
      only: [],
      () => tasks.all(
        () => lift_trays(hal, breakfast, [80]),
        () => partial_catch(mia, crop, 450, 10),
      ),
    )

    expect caught.status() == 201
    if checked.status() != 200 { expect checked.text_at("error") == "thinned" }
    expect meal_at(hal, "11:00").int_at("feed.issued_g")
      == if checked.status() == 200 { 2_500 } else { 5_500 }
  })
}

data Weights { total_kg: CatchWeight, mean_g: ShrimpWeight }

test "an odd partial catch is refused with both figures, and changes nothing" {
  (sent, figures) = each(
    (Weights { total_kg: 750.01, mean_g: 10 }, ["75001", "100000"]),
    (Weights { total_kg: 100, mean_g: 20.001 }, ["20.001 g", "10.000 g"]),
    (Weights { total_kg: 100, mean_g: 4.999 }, ["4.999 g", "10.000 g"]),
  )

  with_server(() => {
    (mia, hal, crop) = open_steady_farm()
    refused = partial_catch(mia, crop, sent.total_kg, sent.mean_g)
    expect refused.status() == 409 and refused.text_at("error") == "odd_catch"
    expect figures.all(figure => refused.text_at("message").contains(figure))
    expect catches_of(hal, crop) == 0
    expect meal_at(hal, "07:00").int_at("feed.issued_g") == 10_000
    expect partial_catch(mia, crop, sent.total_kg, sent.mean_g, confirmed: true).status() == 201
  })
}

test "a partial catch that's just on a limit is recorded" {
  (sent, count) = each(
    (Weights { total_kg: 750, mean_g: 10 }, 75_000),
    (Weights { total_kg: 100, mean_g: 20 }, 5_000),
    (Weights { total_kg: 100, mean_g: 5 }, 20_000),
    (Weights { total_kg: 0.025, mean_g: 10 }, 3),
  )

  with_server(() => {
    (mia, _, crop) = open_steady_farm()
    saved = partial_catch(mia, crop, sent.total_kg, sent.mean_g)
    expect saved.status() == 201 and saved.int_at("count") == count
  })
}

test "a confirmed catch of more than were thought alive leaves none, and appetite at its floor" {
  with_server(() => {
    (mia, hal, crop) = open_farm_with_losses()
    expect partial_catch(mia, crop, 750.013, 12.5).text_at("message").contains("80000")
    expect partial_catch(mia, crop, 1_125, 12.5).text_at("error") == "odd_catch"
    expect partial_catch(mia, crop, 1_125, 12.5, confirmed: true).status() == 201

    shown = hal.get("/crops/{crop}")
    expect shown.int_at("head_count") == 10_000 and shown.json_at("appetite_percent") == "5.00"
    expect report_at(hal, crop, "likely.count") == "0"
    expect report_at(hal, crop, "likely.survival_percent") == "90.00"
    expect meal_at(hal, "11:00").int_at("feed.issued_g") == 63
  })
}

test "a final catch harvests the crop, and the report says how it really did" {
  with_server(() => {
    (mia, hal, crop) = open_steady_farm()
    for time in helpers.daytime_meals { _ = meal_at(hal, time) }
    go_to("22:00")
    _ = partial_catch(mia, crop, 360, 12)
    expect final_catch(hal, crop, 1_000, 20).status() == 403

    move_clock(day * 69 + 4h)
    manager = log_in("mia")
    saved = final_catch(manager, crop, 1_000, 20)
    expect saved.status() == 201 and saved.json_at("final") == "true"
    shown = manager.get("/crops/{crop}")
    expect shown.text_at("harvested_at") == saved.text_at("at")
    expect shown.json_at("estimated_weight_g") == "20.000" and shown.int_at("head_count") == 70_000
    expect manager.get("/next").status() == 204

    report = manager.get("/crops/{crop}/report")
    expect report.json_at("caught") == `{"count":80000,"total_kg":1360.000}`
    expect report.json_at("likely") == "null"
    expect report.json_at("actual")
      == `{"survival_percent":80.00,"gained_kg":360.000,"feed_kg_per_kg_gained":0.11}`
    expect report.int_at("growth.days") == 70 and report.json_at("growth.g_per_week") == "1.000"
    expect report.json_at("growth.measured_weight_g") == "20.000"
    expect report.json_at("growth.estimated_weight_g") == "20.000"
    expect report.text_at("growth.measured_at") == saved.text_at("at")

    expect final_catch(manager, crop, 1_000, 20).text_at("error") == "harvested"
    expect final_catch(manager, crop, 9_000, 90).text_at("error") == "harvested"
    expect harvest(manager, crop).text_at("error") == "harvested"
    expect manager.get("/crops/{crop}/report").body == report.body
  })
}

test "a final catch may come after a harvest, and leaves its time and the pond's new crop alone" {
  with_server(() => {
    (mia, hal, first) = open_steady_farm()
    go_to("02:00")
    harvested_at = harvest(mia, first).text_at("harvested_at")
    go_to("03:00")
    second = stock(mia)
    go_to("04:00")
    expect partial_catch(mia, first, 100, 10).text_at("error") == "harvested"
    expect final_catch(mia, first, 1_575, 15).text_at("error") == "odd_catch"
    saved = final_catch(mia, first, 1_575, 15, confirmed: true)
    expect saved.status() == 201

    expect report_at(hal, first, "actual.survival_percent") == "105.00"
    expect report_at(hal, first, "actual.gained_kg") == "575.000"
    expect hal.get("/crops/{first}").text_at("harvested_at") == harvested_at
    expect hal.get("/crops/{first}/report").text_at("growth.measured_at") == harvested_at

    expect correct_catch(mia, saved.text_at("id"), 0, 15).status() == 200
    expect report_at(hal, first, "actual")
      == `{"survival_percent":0.00,"gained_kg":-1000.000,"feed_kg_per_kg_gained":null}`
    expect hal.get("/crops/{first}").text_at("harvested_at") == harvested_at

    expect hal.get("/crops/{second}").json_at("harvested_at") == "null"
    expect catches_of(hal, second) == 0
    expect meal_at(hal, "07:00").int_at("feed.issued_g") == 10_000
  })
}

test "a final catch is odd by its mean or by the head count, and not by the likely count" {
  with_server(() => {
    (mia, hal, crop) = open_farm_with_losses()
    _ = partial_catch(mia, crop, 750, 15)
    too_many = final_catch(mia, crop, 500.01, 10).text_at("message")
    expect too_many.contains("50001") and too_many.contains("50000")
    too_heavy = final_catch(mia, crop, 100, 25.001).text_at("message")
    expect too_heavy.contains("25.001 g") and too_heavy.contains("12.500 g")
    expect catches_of(hal, crop) == 1 and hal.get("/ponds/north").text_at("crop") == crop

    expect final_catch(mia, crop, each(CatchWeight(500), CatchWeight(0)), 10).status() == 201
  })
}

test "of catches that are sent together, one is final, and no partial one comes after it" {
  with_server(() => {
    (mia, hal, crop) = open_steady_farm()
    statuses = simulate(only: [], () => tasks.map_index(3, i => {
      (if i < 2 {
        final_catch(mia, crop, 500, 10)
      } else {
        partial_catch(mia, crop, 300, 10)
      }).status()
    }))

    expect statuses[..2].sorted() == [201, 409]
    taken = if statuses[2] == 201 { 30_000 } else { 0 }
    expect hal.get("/crops/{crop}/catches").json_at("catches.0.final") == "true"
    expect hal.get("/crops/{crop}").int_at("head_count") == 100_000 - taken
    expect report_at(hal, crop, "caught.count") == "{50_000 + taken}"
  })
}

// The head count, appetite, likely count and likely survival.
fn figures(client: TestClient, crop: Str) -> List<Text> {
  shown = client.get("/crops/{crop}")
  [
    shown.json_at("head_count"),
    shown.json_at("appetite_percent"),
    report_at(client, crop, "likely.count"),
    report_at(client, crop, "likely.survival_percent"),
  ]
}

test "a correction moves the head count, appetite, ration and report" {
  with_server(() => {
    (mia, hal, crop) = open_farm_with_losses()
    saved = partial_catch(mia, crop, 750, 15)
    id = saved.text_at("id")
    refused = correct_catch(mia, id, 1_500, 15)
    expect refused.status() == 409 and refused.text_at("error") == "more_than_stocked"
    expect hal.get("/crops/{crop}/catches").json_at("catches") == "[{saved.body}]"

    corrected = correct_catch(mia, id, 600, 15)
    expect corrected.status() == 200 and corrected.int_at("count") == 40_000
    expect corrected.text_at("at") == saved.text_at("at")
    expect hal.get("/crops/{crop}/catches").json_at("catches") == "[{corrected.body}]"
    expect figures(hal, crop) == ["60000", "70.00", "40000", "80.00"]
    expect meal_at(hal, "11:00").int_at("feed.issued_g") == 5_250
  })
}

test "a catch on the wrong pond is undone, even after a restart" {
  with_server(() => {
    (mia, hal, crop) = open_farm_with_losses()
    id = partial_catch(mia, crop, 750, 15).text_at("id")
    kill()
    start([])
    expect correct_catch(mia, id, 0, 15).status() == 200
    expect figures(hal, crop) == ["100000", "84.00", "80000", "80.00"]
    expect meal_at(hal, "11:00").int_at("feed.issued_g") == 10_500
  })
}

test "a catch that was undone can be corrected again" {
  with_server(() => {
    (mia, hal, crop) = open_farm_with_losses()
    id = partial_catch(mia, crop, 75, 15).text_at("id")
    expect correct_catch(mia, id, 0, 15).status() == 200
    expect correct_catch(mia, id, 750, 15).status() == 200
    expect figures(hal, crop) == ["50000", "63.00", "30000", "80.00"]
    expect meal_at(hal, "11:00").int_at("feed.issued_g") == 3_938
  })
}

test "undoing a catch lets the mistyped sample before it be put right" {
  with_server(() => {
    (mia, hal, crop) = open_steady_farm()
    _ = meal_at(hal, "07:00", left_percent: 0, lifted_after: 125m)
    expect net_sample(hal, 100, 1_900).status() == 201
    id = partial_catch(mia, crop, 380, 10).text_at("id")
    expect correct_catch(mia, id, 0, 10).status() == 200
    expect net_sample(hal, 100, 1_000).status() == 201
    expect partial_catch(mia, crop, 380, 10).status() == 201
    expect report_at(hal, crop, "likely.survival_percent") == "100.00"
    expect meal_at(hal, "11:00").int_at("feed.issued_g") == 6_510
  })
}

type Closing = fed | sampled | harvested | another_recorded | another_corrected

test "once the crop has moved on, a correction leaves appetite to the trays" {
  closing = each(Closing.all)
  with_server(() => {
    (mia, hal, crop) = open_steady_farm()
    other = partial_catch(mia, crop, 10, 10).text_at("id")
    _ = correct_catch(mia, other, 0, 10)
    _ = meal_at(hal, "07:00", left_percent: 0)
    _ = net_sample(hal, 100, 1_250)
    id = partial_catch(mia, crop, 750, 15).text_at("id")
    match closing {
      :fed => {
        go_to("11:00")
        expect serve_meal(hal).int_at("feed.issued_g") == 3_938
      }
      :sampled => expect net_sample(hal, 100, 1_250).status() == 201
      :harvested => expect harvest(mia, crop).status() == 200
      :another_recorded => {
        next = partial_catch(mia, crop, 15, 15).text_at("id")
        expect correct_catch(mia, next, 0, 15).status() == 200
      }
      :another_corrected => expect correct_catch(mia, other, 0, 10).status() == 200
    }

    expect correct_catch(mia, id, 0, 15).status() == 200
    expect figures(hal, crop) == ["100000", "63.00", "60000", "60.00"]
    if closing is not :harvested {
      expect meal_at(hal, "15:00").int_at("feed.issued_g") == 7_875
    }
  })
}

test "a correction needs both weights, but may be odd or nothing, and may follow the harvest" {
  with_server(() => {
    (mia, hal, crop) = open_steady_farm()
    id = partial_catch(mia, crop, 100, 10).text_at("id")
    expect correct_catch(mia, "unknown", 1, 10).status() == 404
    expect mia.put("/catches/{id}", `{"total_kg":1}`).status() == 400
    expect correct_catch(mia, id, 9_999.9, 100).int_at("count") == 99_999
    expect correct_catch(mia, id, 0, 10).int_at("count") == 0
    expect hal.get("/crops/{crop}").int_at("head_count") == 100_000

    last = final_catch(mia, crop, 600, 12).text_at("id")
    expect correct_catch(mia, id, 200, 10).status() == 200
    expect correct_catch(mia, last, 3_000, 25).json_at("final") == "true"
    expect hal.get("/crops/{crop}").int_at("head_count") == 80_000
    expect report_at(hal, crop, "actual.survival_percent") == "140.00"
    expect report_at(hal, crop, "growth.measured_weight_g") == "25.000"
    expect report_at(hal, crop, "growth.estimated_weight_g") == "25.000"
  })
}

test "every shrimp counts once when corrections and a catch are sent together" {
  with_server(() => {
    (mia, hal, crop) = open_steady_farm()
    id = partial_catch(mia, crop, 100, 10).text_at("id")
    statuses = simulate(only: [], () => tasks.map_index(3, i => match i {
      0 => correct_catch(mia, id, 600, 10).status()
      1 => correct_catch(mia, id, 700, 10).status()
      else => partial_catch(mia, crop, 500, 10, confirmed: true).status()
    }))

    expect statuses == [200, 200, 409] or statuses == [409, 409, 201]
    listed = hal.get("/crops/{crop}/catches")
    counts = List.filled_by(listed.int_at("catches.size"), i => listed.int_at("catches.{i}.count"))
    expect hal.get("/crops/{crop}").int_at("head_count") + counts.sum() == 100_000
  })
}

test "correcting a partial catch drops the waiting trays only if it's to more shrimp" {
  (right, is_dropped, lunch_g) = each(
    (Weights { total_kg: 600, mean_g: 10 }, true, 4_000),
    (Weights { total_kg: 30, mean_g: 10 }, false, 9_700),
    (Weights { total_kg: 30, mean_g: 4 }, true, 9_250),
    (Weights { total_kg: 120, mean_g: 20 }, false, 9_400),
  )

  with_server(() => {
    (mia, hal, crop) = open_steady_farm()
    go_to("06:00")
    id = partial_catch(mia, crop, 60, 10).text_at("id")
    go_to("07:00")
    breakfast = serve_meal(hal)
    expect breakfast.int_at("feed.issued_g") == 9_400
    go_to("08:00")
    expect correct_catch(mia, id, right.total_kg, right.mean_g).status() == 200

    go_to("09:05")
    expect hal.get("/next").text_at("task") == if is_dropped { "wait" } else { "check_trays" }
    checked = lift_trays(hal, breakfast.text_at("id"), [5])
    expect if is_dropped { checked.text_at("error") == "thinned" } else { checked.status() == 200 }
    expect meal_at(hal, "11:00").int_at("feed.issued_g") == lunch_g
  })
}

test "correcting an earlier crop's catches leaves the new crop's trays alone" {
  with_server(() => {
    (mia, hal, first) = open_steady_farm()
    partial = partial_catch(mia, first, 60, 10).text_at("id")
    last = final_catch(mia, first, 300, 10).text_at("id")
    _ = stock(mia)
    go_to("07:00")
    breakfast = serve_meal(hal).text_at("id")
    for id in [partial, last] { expect correct_catch(mia, id, 400, 10).status() == 200 }

    go_to("09:05")
    expect lift_trays(hal, breakfast, [5]).status() == 200
  })
}

test "of corrections and a meal that are sent together, those before the meal count afresh" {
  with_server(() => {
    (mia, hal, crop) = open_farm_with_losses()
    id = partial_catch(mia, crop, 750, 15).text_at("id")
    go_to("11:00")
    _ = helpers.test_water(hal, 6)
    replies = simulate(only: [], () => tasks.map_index(3, i => match i {
      0 => helpers.feed(hal)
      1 => correct_catch(mia, id, 0, 15)
      else => correct_catch(mia, id, 600, 15)
    }))

    expect replies.map(reply => reply.status()) == [201, 200, 200]
    expect (replies[0].int_at("feed.issued_g"), figures(hal, crop)[1]) is (3_938, "63.00")
      | (10_500, "84.00")
      | (5_250, "70.00")
  })
}

test "a catch that's corrected to no shrimp counts as none, but keeps its kilograms" {
  with_server(() => {
    (mia, hal, crop) = open_farm_with_losses()
    id = partial_catch(mia, crop, 750, 15).text_at("id")
    expect correct_catch(mia, id, 0.004, 15).status() == 200
    listed = hal.get("/crops/{crop}/catches")
    expect listed.text_at("catches.0.id") == id and listed.int_at("catches.0.count") == 0
    expect report_at(hal, crop, "caught") == `{"count":0,"total_kg":0.004}`
    expect figures(hal, crop) == ["100000", "84.00", "80000", "80.00"]
    expect meal_at(hal, "11:00").int_at("feed.issued_g") == 10_500
  })
}

test "undoing a catch doesn't bring back the trays that it dropped" {
  with_server(() => {
    (mia, hal, crop) = open_steady_farm()
    go_to("07:00")
    breakfast = serve_meal(hal).text_at("id")
    go_to("08:00")
    id = partial_catch(mia, crop, 300, 10).text_at("id")
    expect correct_catch(mia, id, 0, 10).status() == 200

    go_to("09:05")
    expect lift_trays(hal, breakfast, [5]).text_at("error") == "thinned"
    expect meal_at(hal, "11:00").int_at("feed.issued_g") == 10_000
  })
}

test "undoing a catch doesn't let the check before it be put right" {
  with_server(() => {
    (mia, hal, crop) = open_steady_farm()
    breakfast = meal_at(hal, "07:00", 80, lifted_after: 125m).text_at("id")
    id = partial_catch(mia, crop, 100, 10).text_at("id")
    expect correct_catch(mia, id, 0, 10).status() == 200

    go_to("09:10")
    expect correct_check(hal, breakfast, [8]).text_at("error") == "thinned"
    expect report_at(hal, crop, "likely.survival_percent") == "90.00"
    expect meal_at(hal, "11:00").int_at("feed.issued_g") == 5_000
  })
}

test "an odd catch's refusal names the count that it was compared with" {
  with_server(() => {
    (mia, _, crop) = open_farm_with_losses()
    expect partial_catch(mia, crop, 900, 12).text_at("message")
      == "that's 75000 shrimp of 12.000 g, but the likely count is 80000 of 12.500 g, so correct or confirm it"

    body = `{"total_kg":1500,"mean_weight_g":12,"final":true,"confirmed":false}`
    expect mia.post("/crops/{crop}/catches", body).text_at("message")
      == "that's 125000 shrimp of 12.000 g, but the head count is 100000 of 12.500 g, so correct or confirm it"
  })
}
