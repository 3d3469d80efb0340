// A small farm for the tests. A scene runs the real server on a simulated network, disk and clock,
// which starts just after 09:00 UTC on 2027-03-01.
import json
import time
import server/scenarios { Reply, TestClient, anonymous, as_user, move_clock }
import ./catching { CatchWeight }
import ./feed_table { Band, FeedTable, ShrimpWeight }
import ./feeding { Feeding }
import ./ledger { Ledger }
import ./main
import ./pond { Plan }
import ./schedule { Schedule }
import ./trays
import ./water

pub fn with_server(scene: fn()) {
  scenarios.run(main.main, settings: ["MANAGER_NAME=mia", "MANAGER_PASSWORD=mia password"], scene)
}

pub fn credentials(name: Str) -> Text {
  json.object().put("name", name).put("password", "{name} password").finish()
}

pub fn log_in(name: Str) -> TestClient {
  as_user(name).with_login(anonymous().post("/login", credentials(name)))
}

// Starts the server again, with this name as its manager's.
pub fn start_with_manager(name: Str) {
  scenarios.start(["MANAGER_NAME={name}", "MANAGER_PASSWORD={name} password"])
}

pub fn id_of(name: Str, manager: TestClient) -> Text {
  reply = manager.get("/people")
  for i in 0..reply.int_at("people.size") {
    if reply.text_at("people.{i}.name") == name { return reply.text_at("people.{i}.id") }
  }

  panic("nobody has that name")
}

// Returns the new hand's id.
pub fn add_hand(manager: TestClient, name: Str) -> Text {
  manager.post("/people", credentials(name)).text_at("id")
}

pub fn standard_table() -> FeedTable {
  FeedTable {
    bands: [
      Band { below_g: 5, feed_percent: 6, growth_g_per_day: 0.1 },
      Band { below_g: 15, feed_percent: 4, growth_g_per_day: 0.2 },
      Band { below_g: 30, feed_percent: 2.5, growth_g_per_day: 0.25 },
    ],
  }
}

// Its shrimp don't grow, so a pond that `stock` has filled gets 40,000 g a day.
pub fn no_growth_table() -> FeedTable {
  FeedTable { bands: [Band { below_g: 200, feed_percent: 4, growth_g_per_day: 0 }] }
}

pub fn meals_at(times: [Str]) -> Schedule {
  Schedule {
    times: times.map(text => time.TimeOfDay.parse(text) else panic("not a time")),
    utc_offset_minutes: 0,
  }
}

pub const daytime_meals: [Str] = ["07:00", "11:00", "15:00", "19:00"]

pub fn standard_plan() -> Plan {
  Plan {
    feed_table: "standard",
    limits: water.Limits { min_oxygen: 4, min_celsius: 24, max_celsius: 33 },
    meals: meals_at(["03:00", "09:00", "15:00", "21:00"]),
    tray_window: trays.Window { opens_after_minutes: 120, closes_after_minutes: 150 },
  }
}

// A meal of 10,000 g that hal gave in fit water, with the standard plan's tray window.
pub fn feeding_at(at: Moment, crop: Str = "c") -> Feeding {
  Feeding {
    crop,
    at,
    by: "hal",
    reading: water.Reading(6, 28, at, "hal"),
    feed: Ledger(10_000),
    trays_open: at + 120m,
    trays_close: at + 150m,
  }
}

// Returns the manager and a hand of a farm with one empty pond, which is called north.
pub fn open_farm() -> (TestClient, TestClient) {
  mia = log_in("mia")
  _ = add_hand(mia, "hal")
  expect mia.put("/tables/standard", json.encode(standard_table())).status() == 200
  expect mia.put("/ponds/north", json.encode(standard_plan())).status() == 200
  (mia, log_in("hal"))
}

// The same farm at 01:00, when north has just been stocked with shrimp that don't grow. It has
// `daytime_meals` of 10,000 g each. Also returns its crop's id.
pub fn open_steady_farm() -> (TestClient, TestClient, Text) {
  go_to("01:00")
  (mia, hal) = open_farm()
  expect mia.put("/tables/standard", json.encode(no_growth_table())).status() == 200
  move_meals(mia, daytime_meals)
  (mia, hal, stock(mia))
}

// The steady farm at 10:00, when a sample has shown that a fifth of its shrimp are likely dead.
// North's appetite is 84%, its likely count 80,000 and its next ration 10,500 g.
pub fn open_farm_with_losses() -> (TestClient, TestClient, Text) {
  (mia, hal, crop) = open_steady_farm()
  _ = meal_at(hal, "07:00", left_percent: 0)
  go_to("10:00")
  expect net_sample(hal, 100, 1_250).status() == 201
  (mia, hal, crop)
}

// Unless it's confirmed, a request leaves the field out, as a client usually would.
fn body_of(take fields: json.Writer, confirmed: Bool) -> Text {
  (if confirmed { fields.put("confirmed", true) } else { fields }).finish()
}

pub fn test_water(
  hand: TestClient,
  oxygen: water.Oxygen,
  pond: Str = "north",
  confirmed: Bool = false,
) -> Reply {
  fields = json.object().put("oxygen", oxygen).put("celsius", 28)
  hand.post("/ponds/{pond}/water", body_of(fields, confirmed))
}

// Stocks a tonne of shrimp, and returns the crop's id.
pub fn stock(manager: TestClient, pond: Str = "north") -> Text {
  manager.post("/ponds/{pond}/crops", `{"count":100000,"weight_g":10}`).text_at("id")
}

pub fn harvest(manager: TestClient, crop: Str) -> Reply {
  manager.post("/crops/{crop}/harvest", "")
}

pub fn feed(hand: TestClient, pond: Str = "north") -> Reply {
  hand.post("/ponds/{pond}/feedings", "")
}

pub fn put_unused(hand: TestClient, feeding: Str, returned_g: Int, spilled_g: Int) -> Reply {
  body = json.object().put("returned_g", returned_g).put("spilled_g", spilled_g).finish()
  hand.put("/feedings/{feeding}/unused", body)
}

// Tests the water and feeds the pond, and returns the feeding.
pub fn serve_meal(hand: TestClient, pond: Str = "north") -> Reply {
  _ = test_water(hand, 6, pond)
  feed(hand, pond)
}

pub fn lift_trays(hand: TestClient, feeding: Str, left_percent: List<Int>) -> Reply {
  hand.post("/feedings/{feeding}/trays", json.object().put("left_percent", left_percent).finish())
}

pub fn correct_check(hand: TestClient, feeding: Str, left_percent: List<Int>) -> Reply {
  hand.put("/feedings/{feeding}/trays", json.object().put("left_percent", left_percent).finish())
}

pub fn net_sample(
  hand: TestClient,
  count: Int,
  total_g: Int,
  pond: Str = "north",
  confirmed: Bool = false,
) -> Reply {
  fields = json.object().put("count", count).put("total_g", total_g)
  hand.post("/ponds/{pond}/samples", body_of(fields, confirmed))
}

pub fn move_meals(manager: TestClient, times: [Str]) {
  plan = Plan { ..standard_plan(), meals: meals_at(times) }
  expect manager.put("/ponds/north", json.encode(plan)).status() == 200
}

// Moves the clock on to just after it's next this time of day.
pub fn go_to(time_of_day: Str) {
  now = Clock.now()
  move_clock(meals_at([time_of_day]).next_meal(now) + 1s - now)
}

// Serves a meal at that time, and returns the feeding once its trays have had their final check.
pub fn meal_at(
  hand: TestClient,
  time_of_day: Str,
  left_percent: Int = 5,
  lifted_after: Duration = 130m,
) -> Reply {
  go_to(time_of_day)
  id = serve_meal(hand).text_at("id")
  move_clock(lifted_after)
  feeding = lift_trays(hand, id, [left_percent])
  expect feeding.text_at("trays.timing") == if lifted_after < 150m { "on_time" } else { "late" }
  feeding
}

fn weights(total_kg: CatchWeight, mean_g: ShrimpWeight) -> json.Writer {
  json.object().put("total_kg", total_kg).put("mean_weight_g", mean_g)
}

pub fn partial_catch(
  manager: TestClient,
  crop: Str,
  total_kg: CatchWeight,
  mean_g: ShrimpWeight,
  confirmed: Bool = false,
) -> Reply {
  manager.post("/crops/{crop}/catches", body_of(weights(total_kg, mean_g), confirmed))
}

pub fn final_catch(
  manager: TestClient,
  crop: Str,
  total_kg: CatchWeight,
  mean_g: ShrimpWeight,
  confirmed: Bool = false,
) -> Reply {
  fields = weights(total_kg, mean_g).put("final", true)
  manager.post("/crops/{crop}/catches", body_of(fields, confirmed))
}

pub fn correct_catch(
  manager: TestClient,
  id: Str,
  total_kg: CatchWeight,
  mean_g: ShrimpWeight,
) -> Reply {
  manager.put("/catches/{id}", weights(total_kg, mean_g).finish())
}
