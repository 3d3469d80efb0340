import json
import time
import server/scenarios { TestClient, wait }
import ../helpers {
  feed, lift_trays, meals_at, net_sample, open_farm, serve_meal, standard_plan, stock, test_water,
  with_server,
}
import ../pond { Plan }
import ../trays

with scenarios

fn round_of(hand: TestClient) -> List<Text> {
  reply = hand.get("/round")
  List.filled_by(reply.int_at("stops.size"), i => {
    "{reply.text_at("stops.{i}.pond")} {reply.text_at("stops.{i}.task")}"
  })
}

test "a hand is led through water, feed, trays and a sample" {
  with_server(() => {
    (mia, hal) = open_farm()
    expect hal.get("/next").status() == 204
    _ = stock(mia)
    expect hal.get("/next").body
      == `{"task":"test_water","pond":"north","meal_at":"2027-03-01T09:00:00.000Z"}`

    _ = test_water(hal, 6)
    expect hal.get("/next").int_at("ration_g") == 10_000
    feeding = feed(hal)
    expect hal.get("/next").text_at("until") == feeding.text_at("trays_open")

    wait(2h)
    expect hal.get("/next").text_at("feeding") == feeding.text_at("id")
    _ = lift_trays(hal, feeding.text_at("id"), [40])
    expect hal.get("/next").body == `{"task":"net_sample","pond":"north"}`

    _ = net_sample(hal, 100, 1_000)
    expect hal.get("/next").text_at("until") == "2027-03-01T15:00:00.000Z"
  })
}

test "a pond that's short of oxygen waits, and is then tested again" {
  with_server(() => {
    (mia, hal) = open_farm()
    _ = stock(mia)
    _ = test_water(hal, 2)
    expect hal.get("/next").text_at("reason") == "low_oxygen"
    wait(31m)
    expect round_of(hal) == ["north test_water"]
    wait(2h)
    expect hal.get("/next").text_at("reason") == "no_meal_due"
  })
}

test "trays come first, then feeding, testing, sampling and waiting" {
  with_server(() => {
    (mia, hal) = open_farm()
    for pond in ["a", "b", "c", "d", "e", "f"] {
      var plan = standard_plan()
      plan.tray_window = trays.Window {
        opens_after_minutes: 10,
        closes_after_minutes: if pond == "f" { 20 } else { 30 },
      }

      _ = mia.put("/ponds/{pond}", json.encode(plan))
      _ = stock(mia, pond)
    }

    [a, b, _, _] = ["a", "b", "e", "f"].map(pond => serve_meal(hal, pond).text_at("id"))
      else panic("four were fed")
    wait(11m)
    _ = lift_trays(hal, a, [5])
    _ = lift_trays(hal, b, [60])
    _ = test_water(hal, 6, "d")
    expect round_of(hal)
      == ["f check_trays", "e check_trays", "d feed", "c test_water", "b net_sample", "a wait"]
    expect hal.get("/next").text_at("pond") == "f"
  })
}

// A pond that the service can't see into. A third of its 100,000 shrimp have died unnoticed, and
// the rest grow at half of the table's pace.
const survivors = 67_000

fn true_weight_mg(days: Int) -> Int { 10_000 + 100 * days }
fn true_meal_g(days: Int) -> Int { survivors * true_weight_mg(days) * 4 / 100 / 4 / 1_000 }

test "a hand who follows the round for three weeks finds out what's in the pond" {
  set_time_limit(120s)
  with_server(() => {
    (mia, hal) = open_farm()
    crop = stock(mia)
    start = Clock.now()
    var meals = 0, given_g = 0, last_meal_g = 0, samples = 0
    while Clock.now() - start < 24h * 21 - 1h {
      days = (Clock.now() - start) / 24h
      stop = hal.get("/next")
      match stop.text_at("task") {
        // Every third night, the oxygen is too low for the 03:00 meal.
        "test_water" => {
          is_bad_night = days % 3 == 0 and stop.text_at("meal_at").contains("T03:00")
          _ = test_water(hal, if is_bad_night { 2.5 } else { 6 })
        }
        "feed" => {
          last_meal_g = feed(hal).int_at("feed.given_g")
          expect last_meal_g == stop.int_at("ration_g")
          if days >= 2 {
            expect (last_meal_g - true_meal_g(days)).abs() * 100 <= true_meal_g(days) * 15
          }

          meals += 1
          given_g += last_meal_g
        }
        "check_trays" => {
          left = max(last_meal_g - true_meal_g(days), 0) * 100 / last_meal_g
          expect lift_trays(hal, stop.text_at("feeding"), [left]).text_at("trays.timing")
            == "on_time"
        }
        "net_sample" => {
          expect net_sample(hal, 1_000, true_weight_mg(days)).status() == 201
          samples += 1
        }
        else => wait((time.parse(stop.text_at("until")) else panic("not a time")) - Clock.now())
      }
    }

    expect meals == 21 * 4 - 7 and 1 <= samples <= 5
    expect hal.get("/crops/{crop}").int_at("feed.given_g") == given_g

    _ = net_sample(hal, 1_000, true_weight_mg(20))
    expect (hal.get("/crops/{crop}/report").int_at("likely.count") - survivors).abs() <= 2_000
  })
}

test "a pond that's never between meals is still asked for a sample" {
  with_server(() => {
    (mia, hal) = open_farm()
    times = List.filled_by(12, i => "{(2 * i + 1).zero_pad(2)}:00")
    plan = Plan { ..standard_plan(), meals: meals_at(times.map(text => text[..])) }
    expect mia.put("/ponds/north", json.encode(plan)).status() == 200
    _ = stock(mia)

    // By the time that the trays can be read, the next meal is due.
    id = serve_meal(hal).text_at("id")
    wait(121m)
    _ = lift_trays(hal, id, [40])
    _ = test_water(hal, 6)
    stop = hal.get("/next")
    expect stop.text_at("task") == "feed" and stop.json_at("needs_sample") == "true"

    _ = net_sample(hal, 100, 1_000)
    expect hal.get("/next").json_at("needs_sample") == "false"
  })
}
