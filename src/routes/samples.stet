// Weighing net samples.
import error
import json { Json }
import server/http { Created, Reply, Request, Response, SignedIn }
import server/verbs { Verbs }
import ../sample { NetCount, NetWeight, Sample }
import ../state { database }
import ./crops { growing_in }
import ./pages { Wanted }

pub fn add_routes(edit router: http.Router<Text>) {
  router.read("GET /crops/:id/samples", list)
  router.write("POST /ponds/:name/samples", record)
}

data Samples { samples: List<Sample>, next: Text? }
Samples is Json { writes_null = true }

fn list(_: SignedIn<Text>, request: Request, id: Str, wanted: Wanted) -> Samples {
  database.read(request, state => {
    _ = error.found(state.crops.get(id))
    newest_first = state.samples.all().under(id).reversed()
    page = newest_first.page(wanted.from, wanted.limit, (_, saved) => saved)
    Samples { samples: page.items, next: page.next }
  })
}

data Netted is Json { count: NetCount, total_g: NetWeight }

fn record(caller: SignedIn<Text>, request: Request, name: Str, netted: Netted) -> Response {
  weight = error.check_field(
    "total_g",
    sample.mean_weight(netted.count, netted.total_g),
    "must come to between 0.001 g and 500 g for each shrimp",
  )

  database.write(request, caller, (state, tx) => {
    (crop_id, crop) = growing_in(state, name)
    rates = state.table_for(crop)
    weighed = Sample {
      at: tx.now,
      by: tx.user_id,
      count: netted.count,
      total_g: netted.total_g,
      mean_weight_g: weight,
      estimated_weight_g: crop.estimated_weight(rates, tx.now),
    }

    state.samples.insert((crop_id, tx.new_id()), weighed)
    state.crops.put(crop_id, crop.after_sample(weight, rates, tx.now))
    Created(weighed).respond()
  })
}
