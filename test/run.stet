// Checks that the built server keeps a club on a real disk, and stops cleanly.
import exec
import json { Json }
import ./built_server

data Club is Json { id: Text, name: Text }

fn main() {
  var server = built_server.start()
  api = built_server.sign_up("ann")
  new_club = `{"name":"Hackers","profile":{"leaves_on":"2027-06-15","duty_limit":3}}`
  club = api.post_json<Club>("/clubs", new_club)

  _ = exec.stop(server, :kill, 0s)
  server = built_server.start()
  if api.get_json<Club>("/clubs/{club.id}") != club { panic("the club is lost") }
  built_server.stop_cleanly(server)
}
