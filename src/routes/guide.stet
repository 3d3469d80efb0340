// Telling a hand where to go.
import format
import json { Json }
import server/http { Request, Response, SignedIn }
import server/verbs { Verbs }
import ../round { Task }
import ../state { database, State }

pub fn add_routes(edit router: http.Router<Text>) {
  router.read("GET /round", whole_round)
  router.read("GET /next", next_stop)
}

data Stop is Json { pond: Text, task: format.Flat<Task> }

// One stop for each stocked pond, most urgent first. Ties stay in the order of the ponds' names.
fn stops(state: State, now: Moment) -> List<Stop> {
  var tasks = List<(Text, Task)>()
  for row in state.ponds.all() {
    pond = row.value()
    crop_id = pond.crop else continue
    crop = state.crop(crop_id)
    (last_feeding, last_sampled) = (state.last_feeding(crop), state.last_sampled(crop_id))
    task = round.task_for(pond, crop, state.table_for(crop), last_feeding, last_sampled, now)
    tasks.push((row.key(), task))
  }

  tasks.sort_by(((_, task)) => task.urgency())
  tasks.map(((pond, task)) => Stop { pond, task: format.Flat(task) })
}

data Stops is Json { stops: List<Stop> }

fn whole_round(_: SignedIn<Text>, request: Request) -> Stops {
  now = Clock.now()
  database.read(request, state => Stops { stops: stops(state, now) })
}

fn next_stop(_: SignedIn<Text>, request: Request) -> Response {
  now = Clock.now()
  database.read(request, state => {
    all = stops(state, now)
    http.json_of(200, all.first() else return http.empty(204))
  })
}
