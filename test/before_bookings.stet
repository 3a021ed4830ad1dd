// Checks that the built server can book a club that the last release without bookings saved in
// before_bookings/. Bo is to take two duties over from Ann, who leaves in June 2035.
import json { Json, RawJson }
import web
import ./built_server

const saved_files = embed "before_bookings/"

// The handovers in that release's plan.
const old_plan: [u8] = embed "before_bookings_plan.json"

data Plan is Json { handovers: RawJson }
data Booking { status: Text }
data Handover { booking: Booking? }
data Handovers is Json { handovers: List<Handover> }
data Outcome is Json { booked: List<Handover> }

fn statuses(api: web.Client, club: Str) -> Text {
  handovers = api.get_json<Handovers>("/clubs/{club}/handovers").handovers
  handovers.map(it => it.booking?.status else "null").join(" ")
}

fn main() {
  server = built_server.start_on(saved_files)
  api = built_server.log_in("ann")
  club = built_server.first_club_id(api)

  if statuses(api, club) != "null null" { panic("an old handover has a booking") }
  planned = api.get_json<Plan>("/clubs/{club}/plan").handovers.text()
  if planned.bytes != old_plan.trim().replace(`"sessions"`, `"booked":false,"sessions"`) {
    panic("the plan has changed")
  }

  outcome = api.post_json<Outcome>("/clubs/{club}/bookings", `{"finish_by":"2035-04-30"}`)
  if outcome.booked.size != 2 or statuses(api, club) != "booked booked" {
    panic("an old handover can't be booked")
  }

  built_server.stop_cleanly(server)
}
