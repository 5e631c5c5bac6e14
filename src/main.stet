// A field interview service, which reconstructs a farming household's year of food and cash.
// NOTES.md lists what must always hold.
import cores
import settings
import system
import server/account
import server/auth
import server/config
import server/http
import server/members
import server/private_rows
import server/saved_state
import ./access
import ./join_code { JoinCode }
import ./routes/accounts
import ./routes/interviews
import ./routes/outlooks
import ./routes/results
import ./routes/surveys
import ./routes/team
import ./state { database }

// The only way to look inside a survey's rows is as someone on its team.
claim never uses private_rows.read_as except [access.admit]

// The only way to get an account is by the route that checks the join code.
claim never uses account.sign_up_with_rules except [members.sign_up_by_name]
claim never uses members.sign_up_by_name except [accounts.join]
claim never uses members.sign_up_with_identity
claim never uses members.sign_up_as_guest
claim never uses members.add_account
claim never uses members.add_admin_from_env
claim never uses members.add_admin_from_env_with

fn add_routes(edit router: http.Router<Text>) {
  accounts.add_routes(edit router)
  surveys.add_routes(edit router)
  team.add_routes(edit router)
  interviews.add_routes(edit router)
  results.add_routes(edit router)
  outlooks.add_routes(edit router)
  router.health("/healthz", () => true)
}

fn sign_in(request: http.SignInRequest) -> auth.SignIn<Text> {
  members.identify_caller(request, database.members())
}

fn main() {
  system.private_file_modes()  // so that this machine's other users can't read what it saves
  host = settings.host("HOST") else "127.0.0.1"
  port = settings.port("PORT") else 8080
  join_code = JoinCode.from_settings()
  http_config = http.Config { max_body: 1 << 20 }

  // Check the settings first, since opening the data may upgrade it, and that can't be undone.
  http_config.validate(host)
  with saved_state.Store = database.open(), settings.Given = settings.give(join_code) {
    cores.each(config.core_count(port), _ => {
      http.serve(
        host,
        port,
        http_config,
        sign_in,
        http.coded_errors,
        add_routes,
        store: database.upkeep(),
      )
    })
  }
}
