// Checks that the built server can book a club that the last release without bookings saved in
// before_bookings/. Bo is to take two duties over from Ann, who leaves in June 2035.
import exec
import io
import json { Json, RawJson }
import settings
import web

const saved_files = embed "before_bookings/"

// The handovers in that release's plan.
const old_plan: [u8] = embed "before_bookings_plan.json"

data Joined is Json { token: Text }
data Made { id: Text }
data Clubs is Json { clubs: List<Made> }
data Plan is Json { handovers: RawJson }
data Booking { status: Text }
data Handover { booking: Booking? }
data Handovers is Json { handovers: List<Handover> }
data Outcome is Json { booked: List<Handover> }

fn statuses(api: web.Client, club: Str) -> Text {
  handovers = api.get_json<Handovers>("/clubs/{club}/handovers").handovers
  handovers.map(it => it.booking?.status else "null").join(" ")
}

fn main() {
  io.make_folders("data")
  for (name, contents) in saved_files { io.save("data/{name}", contents) }

  program = settings.program("PROGRAM") else panic("PROGRAM isn't set")
  options = exec.Start { output: :pipe, error: :inherit, overrides: exec.any_environment() }
  :started(server) = exec.start(program, options) else panic("the server didn't start")
  if Exec.stream(server, :output)?.next() is none { panic("the server didn't start") }

  url = settings.url("URL") else panic("URL isn't set")
  var api = web.Client { site: web.site(url) }
  token = api.post_json<Joined>("/login", `{"name":"ann","password":"ann password"}`).token
  api.auth = web.bearer_from_secret(copy token, url)
  club = api.get_json<Clubs>("/clubs").clubs[0].id

  if statuses(api, club) != "null null" { panic("an old handover has a booking") }
  planned = api.get_json<Plan>("/clubs/{club}/plan").handovers.text()
  if planned.bytes != old_plan.trim().replace(`"sessions"`, `"booked":false,"sessions"`) {
    panic("the plan has changed")
  }

  outcome = api.post_json<Outcome>("/clubs/{club}/bookings", `{"finish_by":"2035-04-30"}`)
  if outcome.booked.size != 2 or statuses(api, club) != "booked booked" {
    panic("an old handover can't be booked")
  }

  _ = exec.stop(server, :term, 10s)
}
