// Putting a tray check right.
import json
import tasks
import server/scenarios { TestClient, kill, move_clock, start }
import ../helpers {
  add_hand, correct_catch, correct_check, go_to, harvest, id_of, lift_trays, log_in, meal_at,
  net_sample, open_steady_farm, partial_catch, put_unused, serve_meal, standard_table, with_server,
}

with scenarios

// Serves the 07:00 meal and checks its trays at 09:05. Returns the feeding's id.
fn checked_breakfast(hand: TestClient, left_percent: Int) -> Text {
  meal_at(hand, "07:00", left_percent, lifted_after: 125m).text_at("id")
}

// The crop's appetite and its likely survival.
fn estimates(client: TestClient, crop: Str) -> List<Text> {
  [
    client.get("/crops/{crop}").json_at("appetite_percent"),
    client.get("/crops/{crop}/report").json_at("likely.survival_percent"),
  ]
}

fn lunch_g(hand: TestClient) -> Int { meal_at(hand, "11:00").int_at("feed.issued_g") }

test "a mistyped check is put right, even after a restart" {
  with_server(() => {
    (_, hal, crop) = open_steady_farm()
    first = meal_at(hal, "07:00", 80, lifted_after: 125m)
    expect first.json_at("trays.corrected_at") == "null"
    expect estimates(hal, crop) == ["50.00", "90.00"]
    expect hal.get("/next").text_at("task") == "net_sample"

    kill()
    start([])
    go_to("09:10")
    right = correct_check(hal, first.text_at("id"), [8])
    expect right.status() == 200 and right.json_at("trays.left_percent") == "[8]"
    expect right.text_at("trays.at") == first.text_at("trays.at")
    expect right.text_at("trays.at").starts_with("2027-03-02T09:05")
    expect right.text_at("trays.corrected_at").starts_with("2027-03-02T09:10")
    expect right.text_at("trays.timing") == "on_time" and right.int_at("trays.change_percent") == 0
    expect hal.get("/crops/{crop}/feedings").json_at("feedings.0") == right.body
    expect estimates(hal, crop) == ["100.00", "99.00"]
    expect hal.get("/next").text_at("task") == "wait"
    expect lunch_g(hal) == 10_000
  })
}

test "a meal's trays count once, however often they're put right" {
  with_server(() => {
    (_, hal, crop) = open_steady_farm()
    id = checked_breakfast(hal, 0)
    for (left, appetite, survival) in [
      (0, "105.00", "100.00"),
      (30, "75.00", "96.25"),
      (0, "105.00", "100.00"),
    ] {
      move_clock(5m)
      expect correct_check(hal, id, [left]).status() == 200
      expect estimates(hal, crop) == [appetite, survival]
    }

    expect lunch_g(hal) == 10_500
  })
}

test "a manager can put a hand's check right, and another hand can't" {
  with_server(() => {
    (mia, hal, crop) = open_steady_farm()
    _ = add_hand(mia, "ida")
    id = checked_breakfast(hal, 0)
    go_to("10:00")
    expect correct_check(log_in("ida"), id, [40, 60]).status() == 403
    expect estimates(hal, crop) == ["105.00", "100.00"]

    right = correct_check(mia, id, [40, 60])
    expect right.status() == 200 and right.int_at("trays.change_percent") == -25
    expect right.text_at("trays.by") == id_of("hal", mia)
    expect estimates(hal, crop) == ["75.00", "93.75"]
    expect hal.get("/crops/{crop}").json_at("needs_sample") == "true"
    expect lunch_g(hal) == 7_500
  })
}

test "a check is saved under the name of the hand who sent it, whoever gave the meal" {
  is_looked_at_early = each(false, true)
  with_server(() => {
    (mia, hal, _) = open_steady_farm()
    ida_id = add_hand(mia, "ida")
    ida = log_in("ida")
    go_to("07:00")
    id = serve_meal(hal).text_at("id")
    if is_looked_at_early {
      expect lift_trays(mia, id, [90]).text_at("trays.by") == id_of("mia", mia)
    }

    go_to("09:35")
    expect lift_trays(ida, id, [80]).text_at("trays.by") == ida_id
    expect correct_check(hal, id, [0]).status() == 403

    go_to("10:55")
    right = correct_check(ida, id, [0])
    expect right.status() == 200 and right.text_at("trays.by") == ida_id
    expect right.json_at("trays.left_percent") == "[0]"
      and right.int_at("trays.change_percent") == -50
    expect lunch_g(hal) == 5_000
  })
}

test "a check that's put right to empty can be the fifth in a row" {
  with_server(() => {
    (_, hal, crop) = open_steady_farm()
    _ = meal_at(hal, "07:00", 80)
    for time in ["11:00", "15:00", "19:00", "07:00"] { _ = meal_at(hal, time, 0) }
    id = meal_at(hal, "11:00", 30).text_at("id")
    expect estimates(hal, crop)[0] == "45.57"

    move_clock(5m)
    expect correct_check(hal, id, [0]).int_at("trays.change_percent") == 20
    expect estimates(hal, crop)[0] == "72.91"
    expect meal_at(hal, "15:00").int_at("feed.issued_g") == 7_291
  })
}

test "a check that's put right is still the fair test that it was" {
  with_server(() => {
    (_, hal, crop) = open_steady_farm()
    id = checked_breakfast(hal, 30)
    go_to("09:08")
    expect put_unused(hal, id, 0, each(2_000, 10_000)).status() == 200
    go_to("09:10")
    expect correct_check(hal, id, [60]).status() == 200
    expect estimates(hal, crop) == ["50.00", "92.50"]
    expect lunch_g(hal) == 5_000
  })
}

test "only a final check can be put right, and only with real figures" {
  with_server(() => {
    (_, hal, _) = open_steady_farm()
    expect correct_check(hal, "unknown", [5]).status() == 404
    go_to("07:00")
    id = serve_meal(hal).text_at("id")
    expect correct_check(hal, id, [5]).text_at("error") == "not_checked"
    go_to("08:00")
    expect lift_trays(hal, id, [90]).text_at("trays.timing") == "early"
    expect correct_check(hal, id, [5]).text_at("error") == "not_checked"

    go_to("09:05")
    expect lift_trays(hal, id, [5]).status() == 200
    expect correct_check(hal, id, [101]).status() == 400
    expect correct_check(hal, id, []).status() == 400
    expect lift_trays(hal, id, [5]).text_at("error") == "already_checked"
  })
}

// In the reverse of their refusals' order.
type Closing = settled | thinned | fed_again | harvested

test "a sample, a catch, a meal or a harvest closes a check, whichever of the others came first" {
  (closing, is_alone) = (each(Closing.all), each(true, false))
  with_server(() => {
    (mia, hal, crop) = open_steady_farm()
    checked = meal_at(hal, "07:00", 5, lifted_after: 125m)
    for event in Closing.all {
      if event != closing and (is_alone or Int(event) > Int(closing)) { continue }
      match event {
        :settled => expect net_sample(hal, 100, 1_000).status() == 201
        :thinned => expect partial_catch(mia, crop, 100, 10).status() == 201
        :fed_again => _ = lunch_g(hal)
        :harvested => expect harvest(mia, crop).status() == 200
      }
    }

    before = estimates(hal, crop)
    refused = correct_check(hal, checked.text_at("id"), [60])
    expect refused.status() == 409 and refused.text_at("error") == closing.name
    expect hal.get("/crops/{crop}/feedings").body.contains(checked.body)
    expect estimates(hal, crop) == before
  })
}

test "a second look after the window raises no ration" {
  (first, change_percent, ration_g) = each((0, 5, 10_500), (5, 0, 10_000), (80, -50, 5_000))
  with_server(() => {
    (mia, hal, _) = open_steady_farm()
    id = checked_breakfast(hal, first)
    go_to("09:31")
    second = correct_check(each(hal, mia), id, [0])
    expect second.json_at("trays.left_percent") == "[0]"
    expect second.int_at("trays.change_percent") == change_percent
    expect lunch_g(hal) == ration_g
  })
}

test "a late check's cut can't be undone, even by a manager" {
  with_server(() => {
    (mia, hal, _) = open_steady_farm()
    id = meal_at(hal, "07:00", 80, lifted_after: 155m).text_at("id")
    go_to("10:55")
    right = correct_check(each(hal, mia), id, [0])
    expect right.status() == 200 and right.json_at("trays.left_percent") == "[0]"
    expect right.text_at("trays.timing") == "late" and right.int_at("trays.change_percent") == -50
    expect lunch_g(hal) == 5_000
  })
}

test "a late check can be made to cut more, and then goes back no further than its first figures" {
  with_server(() => {
    (_, hal, _) = open_steady_farm()
    id = meal_at(hal, "07:00", 30, lifted_after: 155m).text_at("id")
    expect correct_check(hal, id, [80]).int_at("trays.change_percent") == -50
    expect correct_check(hal, id, [0]).int_at("trays.change_percent") == -25
    expect lunch_g(hal) == 7_500
  })
}

test "a second look after the window doesn't raise likely survival, or soften a catch's cut" {
  with_server(() => {
    (mia, hal, crop) = open_steady_farm()
    id = checked_breakfast(hal, 80)
    go_to("10:00")
    expect correct_check(hal, id, [0]).status() == 200
    survival = estimates(hal, crop)[1]
    expect partial_catch(mia, crop, 600, 10).status() == 201
    expect (survival, lunch_g(hal)) == ("90.00", 1_667)
  })
}

test "the same figures again move nothing, whatever has been changed since the check" {
  (left, lifted_after) = (each(0, 30), each(130m, 160m))
  with_server(() => {
    (mia, hal, crop) = open_steady_farm()
    haul = partial_catch(mia, crop, 60, 10).text_at("id")
    _ = checked_breakfast(hal, 0)
    _ = net_sample(hal, 100, 600)
    id = meal_at(hal, "11:00", left, lifted_after).text_at("id")

    _ = put_unused(hal, id, 0, 5_000)
    _ = correct_catch(mia, haul, 30, 10)
    var rates = standard_table()
    rates.bands[0].below_g = 8
    rates.bands[0].feed_percent = 1
    expect mia.put("/tables/standard", json.encode(rates)).status() == 200

    paths = ["/crops/{crop}", "/crops/{crop}/report"]
    before = paths.map(path => hal.get(path).body)
    for _ in 0..2 {
      expect correct_check(hal, id, [left]).status() == 200
      expect paths.map(path => hal.get(path).body) == before
      move_clock(30m)
    }
  })
}

test "of corrections that are sent together, the one on record is the one that counts" {
  with_server(() => {
    (mia, hal, crop) = open_steady_farm()
    id = checked_breakfast(hal, 80)
    (senders, figures) = ([hal, mia, hal], [0, 30, 0])
    statuses = simulate(only: [], () => tasks.map_index(3, i => {
      correct_check(senders[i], id, [figures[i]]).status()
    }))

    expect statuses == [200, 200, 200]
    left = hal.get("/crops/{crop}/feedings").int_at("feedings.0.trays.left_percent.0")
    expect estimates(hal, crop) == if left == 0 { ["105.00", "100.00"] } else { ["75.00", "96.25"] }
  })
}

test "a correction that races a sample and a catch either comes first or is refused" {
  with_server(() => {
    (mia, hal, crop) = open_steady_farm()
    id = checked_breakfast(hal, 5)
    replies = simulate(only: [], () => tasks.map_index(3, i => match i {
      0 => correct_check(hal, id, [60])
      1 => net_sample(hal, 100, 1_000)
      else => partial_catch(mia, crop, 100, 10)
    }))

    expect replies[1].status() == 201 and replies[2].status() == 201
    is_saved = replies[0].status() == 200
    if not is_saved { expect replies[0].text_at("error") is "settled" | "thinned" }
    expect estimates(hal, crop)[1] == if is_saved { "92.50" } else { "99.37" }
  })
}

test "another hand is forbidden to put even an early check right, once there is one" {
  with_server(() => {
    (mia, hal, _) = open_steady_farm()
    _ = add_hand(mia, "ida")
    ida = log_in("ida")
    go_to("07:00")
    id = serve_meal(hal).text_at("id")
    unchecked = correct_check(ida, id, [5])
    expect unchecked.status() == 409 and unchecked.text_at("error") == "not_checked"

    go_to("08:00")
    expect lift_trays(hal, id, [90]).text_at("trays.timing") == "early"
    expect correct_check(ida, id, [5]).status() == 403
    for sender in [hal, mia] {
      expect correct_check(sender, id, [5]).text_at("error") == "not_checked"
    }
  })
}
