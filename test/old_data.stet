// Checks that the built server keeps a club that an earlier release saved in old_data/. Bo finished
// his handover on 2027-01-06, and then confirmed practice of Cy's from the month before, which
// would now be refused.
import exec
import io
import json { Json }
import settings
import web

const saved_files = embed "old_data/"

data Joined is Json { token: Text }
data Made is Json { id: Text }
data Clubs is Json { clubs: List<Made> }
data Practice { on: Text }
data Handover { status: Text, practice: List<Practice> }
data Handovers is Json { handovers: List<Handover> }

fn check_cy_is_qualified(api: web.Client, club: Str) {
  cys = api.get_json<Handovers>("/clubs/{club}/handovers").handovers[1]
  if cys.status != "done" or cys.practice.map(it => it.on) != ["2026-12-09", "2026-12-10"] {
    panic("Cy's handover has changed")
  }
}

fn main() {
  io.make_folders("data")
  for (name, contents) in saved_files { io.save("data/{name}", contents) }

  program = settings.program("PROGRAM") else panic("PROGRAM isn't set")
  options = exec.Start { output: :pipe, error: :inherit, overrides: exec.any_environment() }
  :started(server) = exec.start(program, options) else panic("the server didn't start")
  if Exec.stream(server, :output)?.next() is none { panic("the server didn't start") }

  url = settings.url("URL") else panic("URL isn't set")
  var api = web.Client { site: web.site(url) }
  token = api.post_json<Joined>("/login", `{"name":"ann","password":"ann password"}`).token
  api.auth = web.bearer_from_secret(copy token, url)
  club = api.get_json<Clubs>("/clubs").clubs[0].id

  check_cy_is_qualified(api, club)
  _ = api.post_json<Made>("/clubs/{club}/systems", `{"name":"Wiki"}`)
  check_cy_is_qualified(api, club)
  _ = exec.stop(server, :term, 10s)
}
