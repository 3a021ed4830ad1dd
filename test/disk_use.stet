// For scripts that check how much the built server keeps in data/.
import io
import json
import tasks
import web
import ./built_server { Made }

const disk_limit_bytes = 500_000_000

fn bytes_in_data() -> Int {
  io.list_names("data").sum(name => io.stat("data/{name}")?.size else 0)
}

// Panics if the data passes 500 MB while `work` runs.
pub fn keeping_under_limit<R: Owned, E>(work: concurrent fn() -> R fails E) -> R fails E {
  tasks.cancel_when(work, () => {
    var peak = 0
    while tasks.sleep(20ms) is :woke {
      peak = max(peak, bytes_in_data() catch _ {
        if tasks.is_canceled() { break } else { panic("data/ can't be read") }
      })

      if peak > disk_limit_bytes { panic("the data has passed 500 MB") }
    }

    Console.print("the data took at most {peak / 1_000_000} MB")
  })
}

// Founds a club with this many systems, whose text is all `char`. Returns its id and theirs.
pub fn found_club(officer: web.Client, char: Str, system_count: Int) -> (Text, List<Text>) {
  new_club = `{"name":"Hackers","profile":{"leaves_on":"2027-06-15","duty_limit":3}}`
  club = officer.post_json<Made>("/clubs", new_club).id
  system = json.object().put("name", "Mail").put("notes", char.repeat(1_000)).finish()
  (
    club,
    List.filled_by(system_count, _ => officer.post_json<Made>("/clubs/{club}/systems", system).id),
  )
}

// A store that has other clubs takes longer to compact, and so falls behind at once.
pub fn add_other_clubs(officer: web.Client) {
  for _ in 0..4 { _ = found_club(officer, "𠀀", 100) }
}
