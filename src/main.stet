// Predicts when a club's duties will lose their capable people, and plans the handovers.
// club.stet has a club and its rules, state.stet stores it, access.stet says who may do what, and
// routes/ has the HTTP API. NOTES.md lists what must always hold.

import cores
import semaphore
import settings
import system
import server/auth
import server/config
import server/http
import server/members
import server/private_rows
import server/saved_state
import ./access
import ./backlog { Backlog, LargeChanges }
import ./club { Club }
import ./routes/accounts
import ./routes/agendas
import ./routes/bookings
import ./routes/clubs
import ./routes/duties
import ./routes/forecasts
import ./routes/handovers
import ./routes/plans
import ./routes/roster
import ./state { database, State }

// A saved club can only be read for one of its members, or by the rules that guard it.
claim never uses private_rows.read_as except [
  access.open_club,
  access.applications_for,
  access.application_to_admit,
  State.rules,
]

// Only one route takes back a confirmation.
claim never uses Club.take_back_practice except [handovers.take_back]

// A club is saved only where that's paced.
claim never uses State.save_club except [access.change_club_and_state]

fn add_routes(edit router: http.Router<Text>) {
  accounts.add_routes(edit router)
  clubs.add_routes(edit router)
  roster.add_routes(edit router)
  duties.add_routes(edit router)
  handovers.add_routes(edit router)
  bookings.add_routes(edit router)
  forecasts.add_routes(edit router)
  agendas.add_routes(edit router)
  plans.add_routes(edit router)
  router.health("/healthz", () => true)
  router.background(backlog.compact_when_full)
}

fn sign_in(request: http.SignInRequest) -> auth.SignIn<Text> {
  members.identify_caller(request, database.members())
}

// HOSTS lists the names that the server answers to, and DATA is the folder for its data.
fn main() {
  system.private_file_modes()  // so that this machine's other users can't read what it saves
  host = settings.host("HOST") else "127.0.0.1"
  port = settings.port("PORT") else 8080

  http_config = http.Config {
    max_body: 65_536,
    logged_params: ["club_id", "applicant_id", "member_id", "system_id", "duty_id", "successor_id"],
    calls_per_tenant: 32,
  }

  // Check the settings first, since opening the data may upgrade it, and that can't be undone.
  http_config.validate(host)
  with saved_state.Store = database.open(),
      Backlog = backlog.Tally(),
      LargeChanges = semaphore.Semaphore.new(1) {
    cores.each(config.core_count(port), _ => {
      http.serve(
        host,
        port,
        http_config,
        sign_in,
        http.coded_errors,
        add_routes,
        store: database.upkeep(),
      )
    })
  }
}
