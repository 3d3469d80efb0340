// Stocking a pond, following its crop, and harvesting it.
import error
import json { Json }
import server/http { Created, Reply, Request, Response, SignedIn, Staff }
import server/verbs { Verbs }
import ../crop { Crop, Harvest, ShrimpCount }
import ../feed_table { Percent, ShrimpWeight }
import ../ledger { Ledger }
import ../pond { Pond }
import ../report { Report, report_on }
import ../state { database, State }
import ./bodies
import ./pages { Wanted }

pub fn add_routes(edit router: http.Router<Text>) {
  router.read("GET /ponds/:name/crops", list)
  router.read("GET /crops/:id", show)
  router.read("GET /crops/:id/report", show_report)
  router.write("POST /ponds/:name/crops", stock)
  router.write("POST /crops/:id/harvest", harvest)
}

// Returns the crop that's in a pond now, with its id.
pub fn growing_in(state: State, pond_name: Str) -> (Text, Crop) {
  pond = error.found(state.ponds.get(pond_name))
  id = pond.crop else fail error.conflict("the pond isn't stocked", code: "not_stocked")
  crop = state.crop(id)
  if crop.pond != pond_name or crop.harvest is not none { panic("a pond's crop is growing in it") }
  (id, crop)
}

pub fn check_growing(crop: Crop) {
  if crop.harvest is not none {
    fail error.conflict("the crop has been harvested", code: "harvested")
  }
}

// Frees the pond that a crop has just been harvested from.
pub fn empty_pond(edit state: State, crop: Crop) {
  state.ponds.put(crop.pond, Pond { ..state.pond_of(crop), crop: none })
}

data CropView {
  id: Text,
  pond: Text,
  stocked_at: Moment,
  stocked_count: Int,
  head_count: Int,
  stocked_weight_g: ShrimpWeight,
  estimated_weight_g: ShrimpWeight,
  appetite_percent: Percent,
  needs_sample: Bool,
  feed: Ledger,
  harvested_at: Moment?,
}

CropView is Json { writes_null = true }

fn view(state: State, id: Str, crop: Crop, now: Moment) -> CropView {
  CropView {
    id,
    pond: crop.pond,
    stocked_at: crop.first_weighing.at,
    stocked_count: crop.stocked,
    head_count: crop.head_count(),
    stocked_weight_g: crop.first_weighing.weight,
    estimated_weight_g: crop.estimated_weight(state.table_for(crop), now),
    appetite_percent: crop.appetite,
    needs_sample: crop.needs_sample(state.last_sampled(id), now),
    feed: state.total_feed(id),
    harvested_at: crop.harvest?.at,
  }
}

data Crops { crops: List<CropView>, next: Text? }
Crops is Json { writes_null = true }

fn list(_: SignedIn<Text>, request: Request, name: Str, wanted: Wanted) -> Crops {
  now = Clock.now()
  database.read(request, state => {
    _ = error.found(state.ponds.get(name))
    newest_first = state.crops.all_with_key(it => it.pond, name).reversed()
    page = newest_first.page(wanted.from, wanted.limit, (id, crop) => view(state, id, crop, now))
    Crops { crops: page.items, next: page.next }
  })
}

fn show(_: SignedIn<Text>, request: Request, id: Str) -> CropView {
  now = Clock.now()
  database.read(request, state => view(state, id, error.found(state.crops.get(id)), now))
}

fn show_report(_: SignedIn<Text>, request: Request, id: Str) -> Report {
  now = Clock.now()
  database.read(request, state => {
    crop = error.found(state.crops.get(id))
    report_on(crop, state.table_for(crop), state.total_feed(id), state.total_caught(id), now)
  })
}

data Stocking is Json { count: ShrimpCount, weight_g: ShrimpWeight }

fn stock(manager: Staff<Text>, request: Request, name: Str, new: Stocking) -> Response {
  database.write(request, manager, (state, tx) => {
    var pond = error.found(state.ponds.get(name))
    if pond.crop is not none {
      fail error.conflict("the pond is already stocked", code: "stocked")
    }

    id = tx.new_id()
    crop = Crop(name, new.count, new.weight_g, tx.now)
    state.crops.insert(id, crop)
    pond.crop = id
    state.ponds.put(name, pond)
    Created(view(state, id, crop, tx.now)).respond()
  })
}

fn harvest(manager: Staff<Text>, request: Request, id: Str, body: http.Body) -> Response {
  bodies.check_empty(body)
  database.write(request, manager, (state, tx) => {
    var crop = error.found(state.crops.get(id))
    check_growing(crop)

    estimated_weight = crop.estimated_weight(state.table_for(crop), tx.now)
    crop.harvest = Harvest { estimated_weight, at: tx.now }
    state.crops.put(id, crop)
    empty_pond(edit state, crop)
    http.json_of(200, view(state, id, crop, tx.now))
  })
}
