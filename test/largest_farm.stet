// Runs the built server with the largest farm that the limits allow: 1,000 ponds, each with the
// most shrimp, the longest table and a meal every hour. Then it kills the server and looks again.
import exec
import json
import settings
import web

pub const pond_count = 1_000

// A day's feed is the shrimp's whole weight, which is 50,000 tonnes, in 24 meals.
const ration_g = 2_083_333_334

// Starts the server, and waits until it says that it's ready.
pub fn start() -> exec.Child {
  program = settings.program("PROGRAM") else panic("PROGRAM isn't set")
  options = exec.Start {
    output: :pipe,
    error: :discard,
    overrides: exec.any_environment(),
    settings: [
      exec.EnvVar { name: "MANAGER_NAME", value: "mia" },
      exec.EnvVar { name: "MANAGER_PASSWORD", value: "a long password" },
    ],
  }

  :started(server) = exec.start(program, options) else panic("the server didn't start")
  if Exec.stream(server, :output)?.next() is none { panic("the server didn't start") }
  server
}

pub fn send(api: web.Client, method: Str, path: Url, body: Str = "") -> json.Doc {
  request = web.Request { method, body: :bytes("application/json", body) }
  json.parse(api.request(path, request).body)
}

pub fn get(api: web.Client, path: Url) -> json.Doc { json.parse(api.get(path).body) }

pub fn longest_table() -> Text {
  bands = List.filled_by(200, i => {
    `{"below_g":N,"feed_percent":100,"growth_g_per_day":5}`.replace("N", "{301 + i}")
  })

  `{"bands":[ROWS]}`.replace("ROWS", bands.join(","))
}

pub fn hourly_plan(opens_after_minutes: Int = 60) -> Text {
  times = List.filled_by(24, hour => "{hour.zero_pad(2)}:00")
  json.object()
    .put("feed_table", "longest")
    .object(
      "limits",
      json.object().put("min_oxygen", 4).put("min_celsius", 24).put("max_celsius", 33),
    )
    .object("meals", json.object().put("times", times).put("utc_offset_minutes", 0))
    .object(
      "tray_window",
      json.object()
        .put("opens_after_minutes", opens_after_minutes)
        .put("closes_after_minutes", 720),
    )
    .finish()
}

pub fn expect_every_task(api: web.Client, task: Str) {
  began = Clock.monotonic()
  round = get(api, "/round")
  Console.print("the round took {Clock.monotonic() - began}")
  found = round.at("stops").items().map(stop => stop.at("task").text())
  if found.count(each => each == task) != pond_count { panic("a pond has the wrong task") }
}

// Thins the crop to its last shrimp, and then gives it the largest final catch that there can be.
fn catch_the_most(api: web.Client, crop: Str) {
  heaviest = `{"total_kg":49999999.5,"mean_weight_g":500,"confirmed":true}`
  _ = send(api, "POST", "/crops/{crop}/catches", heaviest)
  if get(api, "/crops/{crop}").at("head_count").int() != 1 { panic("the head count is wrong") }

  nothing = `{"total_kg":0,"mean_weight_g":500,"final":true}`
  last = send(api, "POST", "/crops/{crop}/catches", nothing).at("id").text()
  _ = send(api, "PUT", "/catches/{last}", `{"total_kg":50000000,"mean_weight_g":0.001}`)
  caught = get(api, "/crops/{crop}/report").at("caught").at("count").int()
  if caught != 50_000_099_999_999 { panic("the catches don't add up") }
}

fn main() {
  url = settings.url("URL") else panic("URL isn't set")
  var api = web.Client { site: web.site(url) }, server = start()
  token =
    send(api, "POST", "/login", `{"name":"mia","password":"a long password"}`).at("token").text()
  api.auth = web.bearer_from_secret(copy token, url)

  _ = send(api, "PUT", "/tables/longest", longest_table())
  var crop = "", feeding = ""
  for i in 0..pond_count {
    _ = send(api, "PUT", "/ponds/p{i}", hourly_plan())
    crop =
      send(api, "POST", "/ponds/p{i}/crops", `{"count":100000000,"weight_g":500}`).at("id").text()
    _ = send(api, "POST", "/ponds/p{i}/water", `{"oxygen":50,"celsius":28}`)
  }

  expect_every_task(api, "feed")
  for i in 0..pond_count {
    feeding = send(api, "POST", "/ponds/p{i}/feedings").at("id").text()
  }

  _ = send(api, "PUT", "/feedings/{feeding}/unused", `{"returned_g":30,"spilled_g":4}`)
  trays = json.object().put("left_percent", List.filled(50, 100)).finish()
  _ = send(api, "POST", "/feedings/{feeding}/trays", trays)
  _ = send(api, "POST", "/ponds/p0/samples", `{"count":10000,"total_g":5000000}`)

  _ = exec.stop(server, :kill, 0s)
  server = start()
  expect_every_task(api, "wait")
  if get(api, "/ponds").at("ponds").items().count() != pond_count { panic("a pond is lost") }
  given_g = get(api, "/crops/{crop}/report").at("feed").at("given_g").int()
  if given_g != ration_g - 34 { panic("the feed doesn't add up") }
  catch_the_most(api, crop)
  if exec.stop(server, :term, 10s) is not :exited(0) { panic("the server didn't stop cleanly") }
}
