// For scripts that run the built server, which PROGRAM names and URL reaches.
import exec
import io
import json { Json }
import settings
import unix
import web

// The reply to a request that makes something.
pub data Made { id: Text }
pub Made is Json

// Starts the server, and waits until it says that it's ready. A script that makes thousands of
// changes doesn't show its log.
pub fn start(shows_log: Bool = true) -> exec.Child {
  program = settings.program("PROGRAM") else panic("PROGRAM isn't set")
  options = exec.Start {
    output: :pipe,
    error: if shows_log { :inherit } else { :discard },
    overrides: exec.any_environment(),
  }

  :started(server) = exec.start(program, options) else panic("the server didn't start")
  if Exec.stream(server, :output)?.next() is none { panic("the server didn't start") }
  server
}

// Starts it on the files that an earlier release saved.
pub fn start_on(saved: [(Str, [u8])]) -> exec.Child {
  io.make_folders("data")
  for (name, contents) in saved { io.save("data/{name}", contents) }
  start()
}

pub fn stop_cleanly(server: exec.Child) {
  // On Windows, :term is a kill.
  stopped = exec.stop(server, :term, 10s)
  if stopped is not :exited(0) and Process.system() is not :windows {
    panic("the server didn't stop cleanly")
  }
}

pub fn sign_up(name: Str) -> web.Client { sign_in("/join", name) }
pub fn log_in(name: Str) -> web.Client { sign_in("/login", name) }

data Joined is Json { token: Text }

// The old saves have passwords of this form too.
fn sign_in(route: Url, name: Str) -> web.Client {
  url = settings.url("URL") else panic("URL isn't set")
  var api = web.Client { site: web.site(url) }
  login = json.object().put("name", name).put("password", "{name} password").finish()
  api.auth = web.bearer_from_secret(api.post_json<Joined>(route, login).token, url)
  api
}

data Clubs is Json { clubs: List<Made> }

pub fn first_club_id(api: web.Client) -> Text { api.get_json<Clubs>("/clubs").clubs[0].id }

pub fn put(api: web.Client, path: Url, body: Str) -> web.Response {
  api.request(path, web.Request { method: "PUT", body: :bytes("application/json", body.bytes) })
}
