// Weighing net samples.
import error
import json { Json }
import server/http { Created, Reply, Request, Response, SignedIn }
import server/saved_state { Tx }
import server/verbs { Verbs }
import ../feed_table { ShrimpWeight }
import ../sample { NetCount, NetWeight, Sample }
import ../state { database, State }
import ./crops { growing_in }
import ./pages { Wanted }

pub fn add_routes(edit router: http.Router<Text>) {
  router.read("GET /crops/:id/samples", list)
  router.write("POST /ponds/:name/samples", record)
}

data Samples { samples: List<Sample>, next: Text? }
Samples is Json { writes_null = true }

fn list(_: SignedIn<Text>, request: Request, id: Str, wanted: Wanted) -> Samples {
  database.read(request, state => {
    _ = error.found(state.crops.get(id))
    newest_first = state.samples.all().under(id).reversed()
    page = newest_first.page(wanted.from, wanted.limit, (_, saved) => saved)
    Samples { samples: page.items, next: page.next }
  })
}

data Netted is Json { count: NetCount, total_g: NetWeight, confirmed: Bool = false }

fn record(caller: SignedIn<Text>, request: Request, name: Str, netted: Netted) -> Response {
  weight = error.check_field(
    "total_g",
    sample.mean_weight(netted.count, netted.total_g),
    "must come to between 0.001 g and 500 g for each shrimp",
  )

  database.write(request, caller, (state, tx) => {
    (crop_id, _) = growing_in(state, name)
    id = tx.new_id()
    Created(save_sample(edit state, crop_id, id, netted, weight, tx)).respond()
  })
}

fn save_sample(
  edit state: State,
  crop_id: Str,
  id: Str,
  netted: Netted,
  weight: ShrimpWeight,
  tx: Tx,
) -> Sample {
  // Unless it's confirmed, a sample is refused if it would more than double or halve the weight
  // that the pond is fed by, and then nothing changes. No other sample is refused.
  spec crop_before = (old state).crop(crop_id)
  spec believed = crop_before.estimated_weight((old state).table_for(crop_before), tx.now).units
  claim succeeds == (netted.confirmed or believed <= 2 * weight.units <= 4 * believed)
  claim if fails { identical(state, old state) }
  claim if succeeds { state.crops.row(crop_id)?.last_weighing.weight == weight }

  crop = state.crop(crop_id)
  rates = state.table_for(crop)
  weighed = Sample {
    at: tx.now,
    by: tx.user_id,
    count: netted.count,
    total_g: netted.total_g,
    mean_weight_g: weight,
    estimated_weight_g: crop.estimated_weight(rates, tx.now),
  }

  if weighed.is_odd() and not netted.confirmed {
    fail error.conflict(
      "the mean weight is {weight} g, but {weighed.estimated_weight_g} g was expected, so correct or confirm it",
      code: "odd_sample",
    )
  }

  state.samples.insert((crop_id, id), weighed)
  state.crops.put(crop_id, crop.after_sample(weight, rates, tx.now))
  weighed
}
