// Checks the most trays in each pond of the largest farm, kills the server, and puts every check
// right. Then it undoes the largest catch from each. It has to wait a real minute for the trays'
// window, so the gate doesn't run it. After `stet build`, run it with
// `PROGRAM=tmp/main DATA=$(mktemp -d) PORT=8099 URL=http://127.0.0.1:8099`.
import exec
import json
import settings
import web
import ../test/largest_farm { get, hourly_plan, longest_table, pond_count, send, start }

fn send_trays(api: web.Client, method: Str, feedings: [Text], left: Int) {
  trays = json.object().put("left_percent", List.filled(50, left)).finish()
  began = Clock.monotonic()
  for id in feedings { _ = send(api, method, "/feedings/{id}/trays", trays) }
  Console.print("{feedings.size} of {method} took {Clock.monotonic() - began}")
}

fn expect_appetite(api: web.Client, crops: [Text], percent: F64) {
  for id in crops {
    if get(api, "/crops/{id}").at("appetite_percent").float() != percent {
      panic("a crop has the wrong appetite")
    }
  }
}

fn main() {
  url = settings.url("URL") else panic("URL isn't set")
  var api = web.Client { site: web.site(url) }, server = start()
  token =
    send(api, "POST", "/login", `{"name":"mia","password":"a long password"}`).at("token").text()
  api.auth = web.bearer_from_secret(copy token, url)

  _ = send(api, "PUT", "/tables/longest", longest_table())
  var crops = List<Text>(), feedings = List<Text>()
  for i in 0..pond_count {
    _ = send(api, "PUT", "/ponds/p{i}", hourly_plan(opens_after_minutes: 1))
    crop = send(api, "POST", "/ponds/p{i}/crops", `{"count":100000000,"weight_g":500}`)
    crops.push(crop.at("id").text())
    _ = send(api, "POST", "/ponds/p{i}/water", `{"oxygen":50,"celsius":28}`)
    feedings.push(send(api, "POST", "/ponds/p{i}/feedings").at("id").text())
  }

  _ = Timer.sleep(61s)
  send_trays(api, "POST", feedings, 100)
  expect_appetite(api, crops, 50.0)

  _ = exec.stop(server, :kill, 0s)
  server = start()
  for left in [0, 30, 0, 0] { send_trays(api, "PUT", feedings, left) }
  expect_appetite(api, crops, 105.0)

  // Full trays have some shrimp taken for dead, so that a catch cuts appetite.
  send_trays(api, "PUT", feedings, 100)
  heaviest = `{"total_kg":49999999.5,"mean_weight_g":500,"confirmed":true}`
  catches = crops.map(id => send(api, "POST", "/crops/{id}/catches", heaviest).at("id").text())
  expect_appetite(api, crops, 5.0)

  _ = exec.stop(server, :kill, 0s)
  server = start()
  began = Clock.monotonic()
  for id in catches {
    _ = send(api, "PUT", "/catches/{id}", `{"total_kg":0,"mean_weight_g":500}`)
  }

  Console.print("undoing {catches.size} catches took {Clock.monotonic() - began}")
  expect_appetite(api, crops, 50.0)
  if exec.stop(server, :term, 10s) is not :exited(0) { panic("the server didn't stop cleanly") }
}
