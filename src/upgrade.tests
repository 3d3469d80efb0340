import server/rules
import server/saved_state
import server/scenarios { kill, set_disk_fault, start, wait }
import server/store
import ./crop { Crop, Harvest }
import ./feed_table { FeedTable }
import ./feeding { Feeding }
import ./helpers { log_in, serve_meal, standard_plan, standard_table }
import ./ledger { Ledger }
import ./main
import ./pond { Plan }
import ./water { Reading }

with scenarios

// What the first release saved.
data OldPond { plan: Plan, reading: Reading? = none, crop: Text? = none }

type OldState {
  tables: store.Table<Text, FeedTable> = store.Table(),
  ponds: store.Table<Text, OldPond> = store.Table(),
  crops: store.Table<Text, Crop> = store.Table(),
  feedings: store.Table<Text, Feeding> = store.Table(),
}

OldState is store.Tables

OldState is saved_state.Stored {
  keeps_members = true
  fn rules(_before: OldState, _after: OldState, edit _tx: saved_state.Tx) {}
}

// North has just been fed, and then stocked again. South has never been fed.
fn add_old_rows(edit state: OldState, now: Moment) {
  state.tables.put("standard", standard_table())
  for name in ["north", "south"] {
    state.ponds.put(name, OldPond { plan: standard_plan(), crop: "2-{name}" })
    state.crops.put("2-{name}", Crop(name, 100_000, 10, now))
  }

  harvest = Harvest { estimated_weight: 10, at: now }
  state.crops.put("1-north", Crop { ..Crop("north", 10_000, 10, now), last_feeding: "f", harvest })
  state.feedings.put("f", Feeding {
    crop: "1-north",
    at: now,
    by: "hal",
    reading: Reading(6, 28, now, "hal"),
    feed: Ledger(1_000),
    trays_open: now + 120m,
    trays_close: now + 150m,
  })
}

fn first_release() {
  old_database = saved_state.Database<OldState>.new()
  with saved_state.Store = old_database.open() {
    old_database.change(rules.no_caller(), (state, tx) => add_old_rows(edit state, tx.now))
  }
}

fn either_release() -> u8 {
  if Env.get("RELEASE") != "first" { return main.main() }
  first_release() catch _ { return 1 }
  0
}

test "a meal that was given before the upgrade isn't given again after it" {
  scenarios.run(either_release, autostart: false, () => {
    start(["RELEASE=first"])
    start(["RELEASE=latest", "MANAGER_NAME=mia", "MANAGER_PASSWORD=mia password"])
    mia = log_in("mia")
    expect serve_meal(mia, "north").text_at("error") == "no_meal_due"
    expect serve_meal(mia, "south").status() == 201
    wait(6h)
    expect serve_meal(mia, "north").status() == 201
  })
}

test "with nothing to fill in, the server starts on a full disk" {
  helpers.with_server(() => {
    (mia, hal) = helpers.open_farm()
    _ = helpers.stock(mia)
    _ = serve_meal(hal)
    kill()
    set_disk_fault(:full, optional: true)
    start([])
    expect hal.get("/next").text_at("reason") == "trays_first"
  })
}
