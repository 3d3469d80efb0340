// The tests that cover every route. They find a new one by themselves.
import server/access_test { Customer }
import server/request_search
import server/scenarios
import ./helpers { log_in, with_server }

with scenarios

fn set_up_farm(_name: Str) -> Customer { Customer { people: [log_in("mia")] } }

// This sends thousands of generated requests, and fails if one breaks a rule in state.stet, causes
// a panic or gets a 500.
test "no sequence of requests breaks a rule" (seed: request_search.Seed) {
  request_search.run(with_server, seed, set_up_farm)
}
