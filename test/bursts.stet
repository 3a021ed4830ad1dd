// Checks that the built server's data stays small through bursts of changes to clubs of over a
// megabyte, whatever their text and however many are sent at once. Each burst writes over 500 MB.
import exec
import json { Json }
import tasks
import web
import ./built_server { Made }
import ./disk_use

const burst_size = 450

data System { name: Text }
data Systems is Json { systems: List<System> }

data Club { id: Text, systems: List<Text> }

fn found_large_club(officer: web.Client, char: Str, duty_count: Int) -> Club {
  (id, systems) = disk_use.found_club(officer, char, 100)
  duty = json.object()
    .put("system_id", systems[0])
    .put("name", "Updates")
    .put("notes", char.repeat(1_000))
    .object("schedule", json.object().put("every", "day").put("first_on", "2027-01-01"))
    .put("qualified", List<Text>())
    .finish()
  for _ in 0..duty_count { _ = officer.post_json<Made>("/clubs/{id}/duties", duty) }
  Club { id, systems }
}

// Each sender has a system of their own, and its name says how many changes they've sent.
fn send_burst(officer: web.Client, club: Club, senders: Int) {
  _ = tasks.map(club.systems[..senders], system => {
    for count in 1..=burst_size / senders {
      body = json.object().put("name", "{count}").finish()
      _ = built_server.put(officer, "/clubs/{club.id}/systems/{system}", body)
    }
  })
}

fn main() {
  var server = built_server.start(shows_log: false)
  officer = built_server.sign_up("ann")
  disk_use.add_other_clubs(officer)

  // A line break takes one byte in memory, and two when it's saved.
  (wide, escaped) = (found_large_club(officer, "𠀀", 200), found_large_club(officer, "\n", 450))
  for (club, senders) in [(escaped, 1), (wide, 1), (wide, 15)] {
    disk_use.keeping_under_limit(() => send_burst(officer, club, senders))
    _ = exec.stop(server, :kill, 0s)
    server = built_server.start(shows_log: false)
    systems = officer.get_json<Systems>("/clubs/{club.id}/systems").systems
    if systems.count(it => it.name == "{burst_size / senders}") != senders {
      panic("a change is lost")
    }
  }

  built_server.stop_cleanly(server)
}
