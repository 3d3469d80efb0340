// Ponds: the manager's plan for each, and the hands' readings of its water.
import error
import json { Json }
import server/http { Request, Response, SignedIn, Staff }
import server/verbs { Verbs }
import ../pond { Plan, Pond }
import ../state { database }
import ../water { Celsius, Oxygen, Reading }
import ./names

pub fn add_routes(edit router: http.Router<Text>) {
  router.read("GET /ponds", list)
  router.read("GET /ponds/:name", show)

  // allow(mass-assignment): the manager supplies the whole plan.
  router.write("PUT /ponds/:name", save_plan)
  router.write("POST /ponds/:name/water", record_water)
}

data PondView { name: Text, plan: Plan, crop: Text?, reading: Reading?, water: water.Condition }
PondView is Json { writes_null = true }

fn view(name: Str, pond: Pond, now: Moment) -> PondView {
  PondView {
    name,
    plan: pond.plan,
    crop: pond.crop,
    reading: pond.reading,
    water: pond.condition(now),
  }
}

data Ponds is Json { ponds: List<PondView> }

fn list(_: SignedIn<Text>, request: Request) -> Ponds {
  now = Clock.now()
  database.read(request, state => {
    Ponds { ponds: state.ponds.all().map(row => view(row.key(), row.value(), now)) }
  })
}

fn show(_: SignedIn<Text>, request: Request, name: Str) -> PondView {
  now = Clock.now()
  database.read(request, state => view(name, error.found(state.ponds.get(name)), now))
}

fn save_plan(manager: Staff<Text>, request: Request, name: Str, plan: Plan) -> Response {
  names.check(name)

  // Each meal waits for the last one's trays, so otherwise some would be missed every day.
  error.check(
    1m * plan.tray_window.opens_after_minutes <= plan.meals.shortest_gap(),
    "the tray window must open by the time of the next meal",
    code: "meals_too_close",
  )

  database.write(request, manager, (state, tx) => {
    error.check(
      state.tables.has(plan.feed_table),
      "there's no such feeding table",
      code: "no_table",
    )
    var pond = state.ponds.get(name) else Pond { plan }
    pond.plan = plan
    state.ponds.put(name, pond)
    http.json_of(200, view(name, pond, tx.now))
  })
}

data NewReading is Json { oxygen: Oxygen, celsius: Celsius }

fn record_water(caller: SignedIn<Text>, request: Request, name: Str, new: NewReading) -> Response {
  database.write(request, caller, (state, tx) => {
    var pond = error.found(state.ponds.get(name))
    pond.reading = Reading { oxygen: new.oxygen, celsius: new.celsius, at: tx.now, by: tx.user_id }
    state.ponds.put(name, pond)
    http.json_of(200, view(name, pond, tx.now))
  })
}
