// The tests that cover every route. They find a new one by themselves.
import json
import server/access_test { Customer }
import server/request_search
import server/scenarios
import ./helpers {
  add_hand, correct_check, feed, harvest, id_of, lift_trays, log_in, net_sample, open_steady_farm,
  partial_catch, put_unused, standard_plan, standard_table, stock, test_water, with_server,
}

with scenarios

fn set_up_farm(name: Str) -> Customer {
  mia = log_in("mia")
  id = add_hand(mia, name)
  for action in ["disable", "enable"] { _ = mia.post("/people/{id}/{action}", "") }
  hand = log_in(name)
  _ = mia.put("/tables/standard", json.encode(standard_table()))
  var plan = standard_plan()
  plan.tray_window.opens_after_minutes = 1
  _ = mia.put("/ponds/{name}", json.encode(plan))
  _ = harvest(mia, stock(mia, pond: name))
  crop = stock(mia, pond: name)
  _ = test_water(hand, 6, pond: name)
  feeding = feed(hand, pond: name).text_at("id")
  _ = put_unused(hand, feeding, 10, 5)
  _ = lift_trays(hand, feeding, [0])
  scenarios.move_clock(1m)
  _ = lift_trays(hand, feeding, [80])
  _ = correct_check(hand, feeding, [8])
  _ = net_sample(hand, 100, 900, pond: name)
  _ = partial_catch(mia, crop, 90, 9)

  Customer {
    people: [mia, hand],
    refused: [
      (hand, "/people/*"),
      (hand, "PUT /tables/*"),
      (hand, "PUT /ponds/:name"),
      (hand, "POST /ponds/:name/crops"),
      (hand, "POST /crops/:id/harvest"),
      (hand, "POST /crops/:id/catches"),
      (hand, "PUT /catches/:id"),
    ],
  }
}

// Everyone works on one farm, so they share every route that their role allows.
test "each route keeps strangers out, and hands to their own work" {
  set_time_limit(5m)
  access_test.run(with_server, set_up_farm, [:shared("/*")])
}

// This sends thousands of generated requests, and fails if one breaks a rule of the store, causes
// a panic or gets a 500.
test "no sequence of requests breaks a rule" (seed: request_search.Seed) {
  set_time_limit(5m)
  request_search.run(with_server, seed, set_up_farm)
}

// A write that ignored part of its body would do something that its sender didn't ask for.
test "every write refuses a body that it doesn't understand, and changes nothing" {
  body = each(`{"really":false}`, `{"really":null}`, `[]`, `null`, `{}{}`, `really=false`, " ")
  with_server(() => {
    (mia, hal, crop) = open_steady_farm()
    helpers.go_to("07:00")
    _ = test_water(hal, 6)
    names: List<Text> = ["north", crop, id_of("hal", mia)]

    var accepting = Set<Text>()
    for (method, pattern) in scenarios.served_routes() {
      if method == "GET" { continue }
      manager = log_in("mia")
      before = scenarios.stored_rows()
      for path in scenarios.fill_in_path(pattern, names) {
        if manager.call(method, path, body).status() != 400 { accepting.add("{method} {pattern}") }
      }

      if scenarios.stored_rows() != before { accepting.add("{method} {pattern}") }
    }

    expect accepting.keys() == []
  })
}
