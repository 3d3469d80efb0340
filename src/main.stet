// A service that guides pond hands through feeding shrimp. NOTES.md lists the rules that must
// always hold, and README.md says what's proved and what's only tested.
import cores
import settings
import system
import server/auth
import server/config
import server/http
import server/members
import server/rules
import server/saved_state
import ./routes/people
import ./routes/ponds
import ./routes/crops
import ./routes/feedings
import ./routes/samples
import ./routes/catches
import ./routes/guide
import ./routes/tables
import ./state { database, manager_role }
import ./upgrade

fn add_routes(edit router: http.Router<Text>) {
  // A stranger can only log in, or ask whether the server is up.
  claim before http.Router.adds(_, route, _) {
    route.entry is :credential | :staff
      or route.text == "POST /login"
      or route.text == "GET /healthz"
  }

  people.add_routes(edit router)
  tables.add_routes(edit router)
  ponds.add_routes(edit router)
  crops.add_routes(edit router)
  feedings.add_routes(edit router)
  samples.add_routes(edit router)
  catches.add_routes(edit router)
  guide.add_routes(edit router)
  router.health("/healthz", () => true)
}

fn sign_in(request: http.SignInRequest) -> auth.SignIn<Text> {
  members.identify_caller(request, database.members())
}

pub fn main() {
  system.private_file_modes()  // so that this machine's other users can't read what it saves
  host = settings.host("HOST") else "127.0.0.1"
  port = settings.port("PORT") else 8080
  http_config = http.Config { max_body: 65_536, staff_role: manager_role }

  // Check the settings first, since opening the data may upgrade it, and that can't be undone.
  http_config.validate(host)
  with saved_state.Store = database.open() {
    members.add_admin_from_env(
      "MANAGER_NAME",
      "MANAGER_PASSWORD",
      database,
      role: people.next_manager_role(),
    )

    // On a full disk, even a change that edits nothing may fail.
    if upgrade.is_needed(database.state()) {
      database.change(rules.no_caller(), (state, _) => upgrade.recall_last_meals(edit state))
      database.change(rules.no_caller(), (state, _) => upgrade.recall_shares(edit state))
    }

    cores.each(config.core_count(port), _ => {
      http.serve(
        host,
        port,
        http_config,
        sign_in,
        http.coded_errors,
        add_routes,
        store: database.upkeep(),
      )
    })
  }
}
