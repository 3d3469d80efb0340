// Rule 6 in NOTES.md: each kind of write is tried with kills, power cuts and a failing disk in the
// middle of it. Drawing a ration has its own test, in routes/feedings.tests.
import json
import server/scenarios { Reply, TestClient, power_loss, start }
import ./helpers {
  correct_catch, correct_check, final_catch, harvest, lift_trays, net_sample, open_farm,
  partial_catch, put_unused, serve_meal, stock, test_water, with_server,
}

with scenarios

// Sends `write` while things fail. `look` has to show `before` or `after` and nothing in between,
// and `after` if the write was confirmed. A retry then has to leave it done just once.
fn expect_all_or_nothing(
  client: TestClient,
  write: fn(TestClient) -> Reply,
  look: fn() -> List<Text>,
  before: List<Text>,
  after: List<Text>,
) {
  careful = client.with_header("idempotency-key", "once")
  expect look() == before

  first = simulate(() => write(careful))
  is_confirmed = first.end is :status(200 | 201)
  found = look()
  expect found == after or (found == before and not is_confirmed)

  retry = write(careful)
  expect retry.status() is 200 | 201
  if is_confirmed { expect retry.body == first.body }

  power_loss()
  start([])
  expect look() == after
}

// Returns the JSON of some fields of a reply.
fn fields(client: TestClient, path: Str, names: [Str]) -> List<Text> {
  reply = client.get(path)
  names.map(name => reply.json_at(name))
}

fn is_set(client: TestClient, path: Str, name: Str) -> List<Text> {
  [if client.get(path).json_at(name) == "null" { "null" } else { "set" }]
}

test "whatever fails, a tray check and its cut are saved together, and once" {
  with_server(() => {
    (mia, hal) = open_farm()
    crop = stock(mia)
    id = serve_meal(hal).text_at("id")
    scenarios.move_clock(130m)
    expect_all_or_nothing(
      hal,
      hand => lift_trays(hand, id, [40]),
      () => is_set(hal, "/crops/{crop}/feedings", "feedings.0.trays")
        + fields(hal, "/crops/{crop}", ["appetite_percent"]),
      before: ["null", "100.00"],
      after: ["set", "75.00"],
    )
  })
}

test "whatever fails, a check's new figures and their cut are saved together" {
  with_server(() => {
    (mia, hal) = open_farm()
    crop = stock(mia)
    id = serve_meal(hal).text_at("id")
    scenarios.move_clock(130m)
    _ = lift_trays(hal, id, [20])
    expect_all_or_nothing(
      hal,
      hand => correct_check(hand, id, [40]),
      () => fields(hal, "/crops/{crop}/feedings", ["feedings.0.trays.left_percent"])
        + fields(hal, "/crops/{crop}", ["appetite_percent"]),
      before: ["[20]", "90.00"],
      after: ["[40]", "75.00"],
    )
  })
}

test "whatever fails, a return is saved whole" {
  with_server(() => {
    (mia, hal) = open_farm()
    crop = stock(mia)
    id = serve_meal(hal).text_at("id")
    expect_all_or_nothing(
      hal,
      hand => put_unused(hand, id, 700, 50),
      () => fields(hal, "/crops/{crop}", ["feed.given_g", "feed.returned_g", "feed.spilled_g"]),
      before: ["10000", "0", "0"],
      after: ["9250", "700", "50"],
    )
  })
}

test "whatever fails, a sample and its weight are saved together, and once" {
  with_server(() => {
    (mia, hal) = open_farm()
    crop = stock(mia)
    expect_all_or_nothing(
      hal,
      hand => net_sample(hand, 100, 750),
      () => fields(hal, "/crops/{crop}/samples", ["samples.size"])
        + fields(hal, "/crops/{crop}/report", ["growth.measured_weight_g"]),
      before: ["0", "10.000"],
      after: ["1", "7.500"],
    )
  })
}

test "whatever fails, a stocking leaves one crop, which its pond knows of" {
  with_server(() => {
    (mia, hal) = open_farm()
    expect_all_or_nothing(
      mia,
      manager => manager.post("/ponds/north/crops", `{"count":100000,"weight_g":10}`),
      () => fields(hal, "/ponds/north/crops", ["crops.size"]) + is_set(hal, "/ponds/north", "crop"),
      before: ["0", "null"],
      after: ["1", "set"],
    )
  })
}

test "whatever fails, a harvest ends the crop and empties the pond together" {
  with_server(() => {
    (mia, hal) = open_farm()
    crop = stock(mia)
    expect_all_or_nothing(
      mia,
      manager => harvest(manager, crop),
      () => is_set(hal, "/crops/{crop}", "harvested_at") + is_set(hal, "/ponds/north", "crop"),
      before: ["null", "set"],
      after: ["set", "null"],
    )
  })
}

test "whatever fails, a low reading that was confirmed isn't replaced by the one before it" {
  with_server(() => {
    (_, hal) = open_farm()
    _ = test_water(hal, 6)
    expect_all_or_nothing(
      hal,
      hand => test_water(hand, 2),
      () => fields(hal, "/ponds/north", ["reading.oxygen"]),
      before: ["6.00"],
      after: ["2.00"],
    )
  })
}

test "whatever fails, a stricter plan that was confirmed is kept" {
  with_server(() => {
    (mia, hal) = open_farm()
    var plan = helpers.standard_plan()
    plan.limits.min_oxygen = 5
    expect_all_or_nothing(
      mia,
      manager => manager.put("/ponds/north", json.encode(plan)),
      () => fields(hal, "/ponds/north", ["plan.limits.min_oxygen"]),
      before: ["4.00"],
      after: ["5.00"],
    )
  })
}

test "whatever fails, a partial catch, its head count and its dropped trays are saved together" {
  with_server(() => {
    (mia, hal) = open_farm()
    crop = stock(mia)
    _ = serve_meal(hal)
    expect_all_or_nothing(
      mia,
      manager => partial_catch(manager, crop, 300, 10),
      () => fields(hal, "/crops/{crop}/catches", ["catches.size"])
        + fields(hal, "/crops/{crop}", ["head_count"])
        + [hal.get("/next").text_at("reason")],
      before: ["0", "100000", "trays_first"],
      after: ["1", "70000", "no_meal_due"],
    )
  })
}

test "whatever fails, a final catch, its harvest and its empty pond are saved together" {
  with_server(() => {
    (mia, hal) = open_farm()
    crop = stock(mia)
    expect_all_or_nothing(
      mia,
      manager => final_catch(manager, crop, 900, 10),
      () => fields(hal, "/crops/{crop}/catches", ["catches.size"])
        + is_set(hal, "/crops/{crop}/report", "actual")
        + is_set(hal, "/ponds/north", "crop"),
      before: ["0", "null", "set"],
      after: ["1", "set", "null"],
    )
  })
}

test "whatever fails, a correction and its head count are saved together" {
  with_server(() => {
    (mia, hal) = open_farm()
    crop = stock(mia)
    id = partial_catch(mia, crop, 300, 10).text_at("id")
    expect_all_or_nothing(
      mia,
      manager => correct_catch(manager, id, 200, 10),
      () => fields(hal, "/crops/{crop}/catches", ["catches.0.count"])
        + fields(hal, "/crops/{crop}", ["head_count"]),
      before: ["30000", "70000"],
      after: ["20000", "80000"],
    )
  })
}

test "whatever fails, a catch that was saved can be undone" {
  with_server(() => {
    (mia, hal, crop) = helpers.open_farm_with_losses()
    careful = mia.with_header("idempotency-key", "catch")
    _ = simulate(() => partial_catch(careful, crop, 750, 15))
    id = partial_catch(careful, crop, 750, 15).text_at("id")
    expect_all_or_nothing(
      mia,
      manager => correct_catch(manager, id, 0, 15),
      () => fields(hal, "/crops/{crop}", ["head_count", "appetite_percent"]),
      before: ["50000", "63.00"],
      after: ["100000", "84.00"],
    )
  })
}
