import json
import server/members
import server/rules
import server/saved_state
import server/scenarios { TestClient, kill, set_disk_fault, start, wait }
import server/store
import ./catching { Catch }
import ./crop { Crop, Finding, Harvest }
import ./feed_table { FeedTable }
import ./feeding { Feeding }
import ./helpers {
  feeding_at, go_to, id_of, log_in, meals_at, serve_meal, standard_plan, standard_table,
}
import ./main
import ./pond { Plan }
import ./water { Reading }

with scenarios

// What earlier releases saved.
data OldPond { plan: Plan, reading: Reading? = none, crop: Text? = none }

type OldState {
  tables: store.Table<Text, FeedTable> = store.Table(),
  ponds: store.Table<Text, OldPond> = store.Table(),
  crops: store.Table<Text, Crop> = store.Table(),
  feedings: store.Table<Text, Feeding> = store.Table(),
  catches: store.Table<Text, Catch> = store.Table(),
}

OldState is store.Tables

OldState is saved_state.Stored {
  keeps_members = true
  fn rules(_before: OldState, _after: OldState, edit _tx: saved_state.Tx) {}
}

// North has just been fed, and then stocked again. South has never been fed.
fn add_old_rows(edit state: OldState, now: Moment) {
  state.tables.put("standard", standard_table())
  for name in ["north", "south"] {
    state.ponds.put(name, OldPond { plan: standard_plan(), crop: "2-{name}" })
    state.crops.put("2-{name}", Crop(name, 100_000, 10, now))
  }

  harvest = Harvest { estimated_weight: 10, at: now }
  state.crops.put("1-north", Crop { ..Crop("north", 10_000, 10, now), last_feeding: "f", harvest })
  state.feedings.put("f", feeding_at(now, "1-north"))

  // East had last night's 23:30 meal after midnight. Its next crop had one that's no longer
  // planned.
  plan = Plan { ..standard_plan(), meals: meals_at(["12:00", "15:00", "23:30"]) }
  state.ponds.put("east", OldPond { plan, crop: "2-east" })
  state.crops.put("1-east", Crop { ..Crop("east", 10_000, 10, now), last_feeding: "e2", harvest })
  state.crops.put("2-east", Crop { ..Crop("east", 100_000, 10, now), last_feeding: "e3" })
  state.feedings.put("e1", feeding_at(now - 45h, "1-east"))
  state.feedings.put("e2", feeding_at(now - 8h, "1-east"))
  var checked = feeding_at(now - 5h, "2-east")
  checked.trays = checked.judge_trays([5], "hal", now - 3h)
  state.feedings.put("e3", checked)

  // West was stocked again between today's two meals.
  state.ponds.put("west", OldPond { plan: standard_plan(), crop: "2-west" })
  state.crops.put("1-west", Crop { ..Crop("west", 10_000, 10, now), last_feeding: "w1", harvest })
  state.crops.put("2-west", Crop { ..Crop("west", 100_000, 10, now), last_feeding: "w2" })
  state.feedings.put("w1", feeding_at(now - 6h, "1-west"))
  state.feedings.put("w2", feeding_at(now, "2-west"))

  // Half of thinned's shrimp have just been caught, when a fifth were thought dead.
  stocked = Crop("thinned", 100_000, 10, now)
  finding = Finding { counts_from: now, weighing: stocked.last_weighing, appetite: 63, intake: 60 }
  state.ponds.put("thinned", OldPond { plan: standard_plan(), crop: "1-thinned" })
  state.crops.put("1-thinned", Crop {
    ..stocked,
    taken: 50_000,
    appetite: 63,
    baseline: 63,
    intake: 60,
    finding,
  })

  state.catches.put("h", Catch {
    crop: "1-thinned",
    at: now,
    by: "mia",
    total_kg: 500,
    mean_weight_g: 10,
  })
}

fn first_release() {
  old_database = saved_state.Database<OldState>.new()
  with saved_state.Store = old_database.open() {
    members.add_admin_from_env("MANAGER_NAME", "MANAGER_PASSWORD", old_database, role: 1)
    if not old_database.state().tables.has("standard") {
      old_database.change(rules.no_caller(), (state, tx) => add_old_rows(edit state, tx.now))
    }
  }
}

fn either_release() -> u8 {
  if Env.get("RELEASE") != "first" { return main.main() }
  first_release() catch _ { return 1 }
  0
}

// Starts today's release on the old rows, and passes the scene its manager.
fn after_upgrade(scene: fn(TestClient)) {
  scenarios.run(either_release, autostart: false, () => {
    start(["RELEASE=first"])
    start(["RELEASE=latest", "MANAGER_NAME=mia", "MANAGER_PASSWORD=mia password"])
    scene(log_in("mia"))
  })
}

test "a meal that was given before the upgrade isn't given again after it" {
  after_upgrade(mia => {
    expect serve_meal(mia, "north").text_at("error") == "no_meal_due"
    expect serve_meal(mia, "south").status() == 201
    wait(6h)
    expect serve_meal(mia, "north").status() == 201
  })
}

test "meals that were given before the upgrade count toward their day, and only once" {
  after_upgrade(mia => {
    start([])
    one_meal = json.encode(Plan { ..standard_plan(), meals: meals_at(["17:00"]) })
    ponds = ["south", "north", "east", "west"]
    for pond in ponds { expect mia.put("/ponds/{pond}", one_meal).status() == 200 }

    go_to("17:00")
    expect ponds.map(pond => serve_meal(mia, pond).int_at("feed.issued_g"))
      == [40_000, 30_000, 26_667, 20_000]
  })
}

test "a crop that was harvested before the upgrade can be given its final catch" {
  after_upgrade(mia => {
    expect helpers.final_catch(mia, "1-north", 135, 15).status() == 201
    expect mia.get("/crops/1-north/report").json_at("actual.survival_percent") == "90.00"
    expect mia.get("/ponds/north").text_at("crop") == "2-north"
  })
}

test "a check from before the upgrade is settled, but one after it can be put right" {
  after_upgrade(mia => {
    expect helpers.correct_check(mia, "e3", [60]).text_at("error") == "settled"
    expect mia.get("/crops/2-east/feedings").json_at("feedings.0.trays.corrected_at") == "null"

    wait(130m)
    expect helpers.lift_trays(mia, "w2", [80]).status() == 200
    expect helpers.correct_check(mia, "w2", [8]).status() == 200
    expect mia.get("/crops/2-west").json_at("appetite_percent") == "100.00"
  })
}

test "a catch from before the upgrade keeps its cut, but one after it can be undone" {
  after_upgrade(mia => {
    expect helpers.correct_catch(mia, "h", 0, 10).status() == 200
    corrected = mia.get("/crops/1-thinned")
    expect corrected.int_at("head_count") == 100_000
    expect corrected.json_at("appetite_percent") == "63.00"

    id = helpers.partial_catch(mia, "1-thinned", 300, 10).text_at("id")
    expect helpers.correct_catch(mia, id, 0, 10).status() == 200
    expect mia.get("/crops/1-thinned").body == corrected.body
  })
}

type Name = ann | bo | cy | di

// Checks what each manager may do to each. Higher ranks were added later.
fn expect_ranks(ranks: Map<Name, Int>) {
  for actor, actor_rank in ranks {
    manager = log_in(actor.name)
    for target, target_rank in ranks {
      id = id_of(target.name, manager)
      password = json.object().put("password", "{target.name} password").finish()
      for (action, body) in [("disable", ""), ("enable", ""), ("password", password[..])] {
        expect manager.post("/people/{id}/{action}", body).status()
          == if actor_rank > target_rank { 204 } else { 403 }
      }
    }
  }
}

type Starts = List<Name> where it.size <= 3

test "a manager can disable, enable and reset just those who were added before" (
  older: Starts,
  newer: Starts,
) {
  set_time_limit(120s)
  scenarios.run(either_release, autostart: false, () => {
    var ranks = Map<Name, Int>()
    for name in older {
      start(["RELEASE=first", "MANAGER_NAME={name}", "MANAGER_PASSWORD={name} password"])
      ranks[name] = 0  // None of these is newly added.
    }

    // A name that has been used before adds nobody, and changes nobody's rank.
    for i, name in newer + [Name.di, Name.ann] {
      start(["RELEASE=latest", "MANAGER_NAME={name}", "MANAGER_PASSWORD={name} password"])
      if not ranks.has(name) { ranks[name] = 1 + i }
    }

    expect_ranks(ranks)
  })
}

test "with nothing to fill in, the server starts on a full disk" {
  set_time_limit(120s)
  helpers.with_server(() => {
    (mia, hal) = helpers.open_farm()
    _ = helpers.stock(mia)
    _ = serve_meal(hal)
    kill()
    set_disk_fault(:full, optional: true)

    // Each start adds a line to the journal, until its last block has no room for one.
    for _ in 0..120 {
      start([])
      expect hal.get("/next").text_at("reason") == "trays_first"
      kill()
    }
  })
}
