// The manager's feeding tables.
import error
import json { Json }
import server/http { Request, Response, SignedIn, Staff }
import server/verbs { Verbs }
import ../feed_table { FeedTable }
import ../state { database }
import ./names

pub fn add_routes(edit router: http.Router<Text>) {
  router.read("GET /tables", list)
  router.read("GET /tables/:name", show)

  // allow(mass-assignment): the manager supplies the whole table.
  router.write("PUT /tables/:name", save)
}

data TableNames is Json { tables: List<Text> }

fn list(_: SignedIn<Text>, request: Request) -> TableNames {
  database.read(request, state => TableNames { tables: state.tables.all().keys() })
}

fn show(_: SignedIn<Text>, request: Request, name: Str) -> FeedTable {
  database.read(request, state => error.found(state.tables.get(name)))
}

fn save(manager: Staff<Text>, request: Request, name: Str, feed_table: FeedTable) -> Response {
  names.check(name)
  database.write(request, manager, (state, _) => {
    state.tables.put(name, feed_table)
    http.json_of(200, feed_table)
  })
}
