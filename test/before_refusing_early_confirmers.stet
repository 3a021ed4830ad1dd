// Checks that the built server keeps a club that was saved by the last release to let a successor
// confirm practice from before they qualified. Bo finished his handover on 2027-01-06, and then
// confirmed practice of Cy's from the month before.
import json { Json }
import web
import ./built_server { Made }

const saved_files = embed "before_refusing_early_confirmers/"

data Practice { on: Text }
data Handover { status: Text, practice: List<Practice> }
data Handovers is Json { handovers: List<Handover> }

fn check_cy_is_qualified(api: web.Client, club: Str) {
  cys = api.get_json<Handovers>("/clubs/{club}/handovers").handovers[1]
  if cys.status != "done" or cys.practice.map(it => it.on) != ["2026-12-09", "2026-12-10"] {
    panic("Cy's handover has changed")
  }
}

fn main() {
  server = built_server.start_on(saved_files)
  api = built_server.log_in("ann")
  club = built_server.first_club_id(api)

  check_cy_is_qualified(api, club)
  _ = api.post_json<Made>("/clubs/{club}/systems", `{"name":"Wiki"}`)
  check_cy_is_qualified(api, club)
  built_server.stop_cleanly(server)
}
