// Ponds: the manager's plan for each, and the hands' readings of its water.
import error
import json { Json }
import server/http { Request, Response, SignedIn, Staff }
import server/saved_state { Tx }
import server/verbs { Verbs }
import ../pond { Plan, Pond }
import ../state { database, State }
import ../water { Celsius, Oxygen, Reading }
import ./names

pub fn add_routes(edit router: http.Router<Text>) {
  router.read("GET /ponds", list)
  router.read("GET /ponds/:name", show)

  // allow(mass-assignment): the manager supplies the whole plan.
  router.write("PUT /ponds/:name", save_plan)
  router.write("POST /ponds/:name/water", record_water)
}

data PondView { name: Text, plan: Plan, crop: Text?, reading: Reading?, water: water.Condition }
PondView is Json { writes_null = true }

fn view(name: Str, pond: Pond, now: Moment) -> PondView {
  PondView {
    name,
    plan: pond.plan,
    crop: pond.crop,
    reading: pond.reading,
    water: pond.condition(now),
  }
}

data Ponds is Json { ponds: List<PondView> }

fn list(_: SignedIn<Text>, request: Request) -> Ponds {
  now = Clock.now()
  database.read(request, state => {
    Ponds { ponds: state.ponds.all().map(row => view(row.key(), row.value(), now)) }
  })
}

fn show(_: SignedIn<Text>, request: Request, name: Str) -> PondView {
  now = Clock.now()
  database.read(request, state => view(name, error.found(state.ponds.get(name)), now))
}

fn save_plan(manager: Staff<Text>, request: Request, name: Str, plan: Plan) -> Response {
  names.check(name)

  // Each meal waits for the last one's trays, so otherwise some would be missed every day.
  error.check(
    1m * plan.tray_window.opens_after_minutes <= plan.meals.shortest_gap(),
    "the tray window must open by the time of the next meal",
    code: "meals_too_close",
  )

  database.write(request, manager, (state, tx) => {
    error.check(
      state.tables.has(plan.feed_table),
      "there's no such feeding table",
      code: "no_table",
    )
    var pond = state.ponds.get(name) else Pond { plan }
    pond.plan = plan
    state.ponds.put(name, pond)
    http.json_of(200, view(name, pond, tx.now))
  })
}

data NewReading is Json { oxygen: Oxygen, celsius: Celsius, confirmed: Bool = false }

fn record_water(caller: SignedIn<Text>, request: Request, name: Str, new: NewReading) -> Response {
  database.write(request, caller, (state, tx) => {
    pond = save_reading(edit state, name, new, tx)
    http.json_of(200, view(name, pond, tx.now))
  })
}

fn save_reading(edit state: State, name: Str, new: NewReading, tx: Tx) -> Pond {
  // Only good oxygen that comes unconfirmed, soon after a low reading, is turned away. No other is
  // passed over, however bad it is, and whatever came before it.
  claim succeeds
    == ((old state).ponds.row(name) is some(was)
      and (new.confirmed
        or new.oxygen < was.plan.limits.min_oxygen
        or not (was.reading is some(last)
          and last.oxygen < was.plan.limits.min_oxygen
          and tx.now - last.at <= 30m)))

  claim if fails { identical(state, old state) }
  claim if succeeds {
    state.ponds.row(name)?.reading is some(saved)
      and saved.oxygen == new.oxygen
      and saved.celsius == new.celsius
      and saved.at == tx.now
  }

  // Unless this one is confirmed, a low reading stops feeding for all of its half hour.
  claim if not new.confirmed
      and (old state).ponds.row(name) is some(was)
      and was.reading is some(low)
      and low.oxygen < was.plan.limits.min_oxygen {
    state.ponds.row(name) is some(pond) and every meal: Moment {
      if tx.now <= meal and meal - low.at <= 30m { pond.water_hold(meal) is not none }
    }
  }

  var pond = error.found(state.ponds.get(name))
  if not new.confirmed
      and pond.reading is some(last)
      and water.is_odd(pond.plan.limits, last, new.oxygen, tx.now) {
    fail error.conflict(
      "the oxygen is {new.oxygen} mg/L, but the last reading was {last.oxygen} mg/L, so test again and confirm it",
      code: "odd_reading",
    )
  }

  pond.reading = Reading(new.oxygen, new.celsius, tx.now, tx.user_id)
  state.ponds.put(name, pond)
  pond
}
