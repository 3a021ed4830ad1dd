// Fills a club to its limits through the built server, and times the reads, booking it all and
// taking practice back. It also checks that thousands of changes don't fill the disk, that the club
// outlasts a kill, and that the server stops cleanly. It takes over ten minutes. Run it in an
// empty folder, with the server's path in PROGRAM, a free port in PORT and that port's address in
// URL.
import exec
import format { Flat }
import json { Json }
import time { Date }
import web
import /src/duty { Duty, RequiredPractice }
import /src/profile { Period, Profile, Skill, Skills }
import /src/schedule { Schedule }
import /test/built_server { log_in, Made, put, sign_up }
import /test/disk_use

const member_count = 300
const system_count = 100
const duty_count = 500
const handover_count = 2_000

// The first members are qualified, and leave in nine years. The others stay for ten.
const senior_count = 100

fn in_days(days: Int) -> Date {
  time.date(Clock.now()).plus_days(days) else panic("it's in range")
}

fn widest(char_count: Int) -> Text { "𠀀".repeat(char_count) }

// allow(slow-guard): these are only thirty short texts.
fn longest_skills() -> Skills { List.filled_by(30, i => Skill(widest(38) + i.zero_pad(2))) }

// Most juniors are in exams for their whole stay, so each search for their days runs to the end.
fn profile(i: Int) -> Profile {
  exam_days = if i >= senior_count and i % 10 != 0 { 73 } else { 5 }
  Profile {
    leaves_on: in_days(if i < senior_count { 3_200 + i } else { 3_350 + i }),
    duty_limit: if i % 10 == 0 { 100 } else { 15 },
    skills: longest_skills(),
    exams: List.filled_by(50, n => Period {
      from: in_days(73 * n),
      through: in_days(73 * n + exam_days),
    }),
  }
}

data NewDuty is Json { duty: Flat<Duty>, qualified: List<Text> }

fn duty_body(system_id: Str, qualified: [Text]) -> Text {
  duty = Duty {
    system_id,
    name: widest(80),
    notes: widest(1_000),
    schedule: Schedule { every: :day, first_on: in_days(-100) },
    skills: longest_skills(),
    people_needed: 5,
    practice: RequiredPractice { watches: 5, performs: 5 },
  }

  json.encode(NewDuty { duty: Flat(duty), qualified })
}

// Returns the club's id.
fn fill_club(officer: web.Client) -> Text {
  new_club = json.object().put("name", "Hackers").put("profile", profile(0)).finish()
  club = officer.post_json<Made>("/clubs", new_club).id
  var ids: List<Text> = [
    json.parse(officer.get("/clubs/{club}").body).at("members").item(0).at("id").text(),
  ]
  for i in 1..member_count {
    reply = put(sign_up("member{i}"), "/clubs/{club}/application", json.encode(profile(i)))
    id = json.decode<Made>(reply.body).id
    _ = officer.request("/clubs/{club}/applications/{id}/admit", web.Request { method: "POST" })
    ids.push(id)
  }

  system = json.object().put("name", widest(80)).put("notes", widest(1_000)).finish()
  systems =
    List.filled_by(system_count, _ => officer.post_json<Made>("/clubs/{club}/systems", system).id)
  duties = List.filled_by(duty_count, i => {
    body = duty_body(systems[i % system_count], ids[i % 5 * 20..][..20])
    officer.post_json<Made>("/clubs/{club}/duties", body).id
  })

  for i in 0..handover_count {
    (duty, junior) = (i / 4, ids[senior_count + i % (member_count - senior_count)])
    body = json.object().put("replaces", ids[duty % 5 * 20 + 19]).finish()
    _ = put(officer, "/clubs/{club}/duties/{duties[duty]}/handovers/{junior}", body)
  }

  club
}

fn timed_get(api: web.Client, path: Url) -> json.Doc {
  began = Clock.monotonic()
  body = api.get(path).body
  Console.print("{Str(path)}: {body.size} bytes in {Clock.monotonic() - began}")
  json.parse(body)
}

data Handover is Json {}
data Outcome is Json { booked: List<Handover> }

// Returns how many were booked.
fn timed_book_all(officer: web.Client, club: Str) -> Int {
  began = Clock.monotonic()
  outcome = officer.post_json<Outcome>("/clubs/{club}/bookings", `{"finish_by":"9999-12-31"}`)
  Console.print("booked {outcome.booked.size} in {Clock.monotonic() - began}")
  outcome.booked.size
}

// Most of the handovers fit only once their successors have no exams.
fn book_everyone(officer: web.Client, club: Str) {
  at_first = timed_book_all(officer, club)
  for i in senior_count..member_count {
    no_exams = json.encode(Profile { ..profile(i), exams: [] })
    _ = put(log_in("member{i}"), "/clubs/{club}/profile", no_exams)
  }

  if at_first + timed_book_all(officer, club) != handover_count { panic("a handover isn't booked") }
  for list in ["handovers", "agenda"] { _ = timed_get(officer, "/clubs/{club}/{list}") }
  plan = timed_get(officer, "/clubs/{club}/plan?days=3653")
  booked = plan.at("handovers").items().filter(it => it.at("booked").bool())
  if booked.size != handover_count { panic("a booking isn't in the plan") }
}

// Finishes the first handover, whose duty the officer knows, and then takes all of its practice
// back.
fn finish_and_take_back(officer: web.Client, club: Str, handover: json.Node) {
  (duty, successor) = (handover.at("duty_id").text(), handover.at("successor_id").text())
  for i in 0..10 {
    body =
      json.object().put("step", if i < 5 { "watch" } else { "perform" }).put("on", in_days(i - 10))
    _ = officer.post_json<Handover>(
      "/clubs/{club}/duties/{duty}/handovers/{successor}/practice",
      body.finish(),
    )
  }

  began = Clock.monotonic()
  for i in reverse 0..10 {
    on = "{in_days(i - 10)}"
    _ = officer.request(
      "/clubs/{club}/duties/{duty}/handovers/{successor}/practice/{on}",
      web.Request { method: "DELETE" },
    )
  }

  Console.print("took back 10 in {Clock.monotonic() - began}")
}

// Confirms two watches of each handover. The first senior of each twenty knows its duty.
fn confirm_watches(officer: web.Client, club: Str) {
  members = json.parse(officer.get("/clubs/{club}").body)
  teachers = Map.of(
    members.at("members").items().list()[..senior_count].chunks(20).list(),
    seniors => {
      (seniors[19].at("id").text(), log_in(seniors[0].at("name").text()))
    },
  )

  handovers = json.parse(officer.get("/clubs/{club}/handovers").body)
  began = Clock.monotonic()
  for on in [in_days(-2), in_days(-1)] {
    for handover in handovers.at("handovers").items() {
      (duty, successor) = (handover.at("duty_id").text(), handover.at("successor_id").text())
      _ = teachers[handover.at("replaces").text()].post_json<Handover>(
        "/clubs/{club}/duties/{duty}/handovers/{successor}/practice",
        json.object().put("step", "watch").put("on", on).finish(),
      )
    }
  }

  Console.print("confirmed {2 * handover_count} in {Clock.monotonic() - began}")
}

fn main() {
  var server = built_server.start(shows_log: false)
  officer = sign_up("officer")
  disk_use.add_other_clubs(officer)
  club = disk_use.keeping_under_limit(() => fill_club(officer))

  _ = exec.stop(server, :kill, 0s)
  server = built_server.start(shows_log: false)
  for list in ["systems", "duties", "forecast"] { _ = timed_get(officer, "/clubs/{club}/{list}") }
  handovers = timed_get(officer, "/clubs/{club}/handovers")
  if handovers.at("handovers").items().count() != handover_count { panic("a handover is lost") }
  plan = timed_get(officer, "/clubs/{club}/plan?days=3653")
  if plan.at("flags").items().count() != duty_count { panic("a duty isn't flagged") }
  book_everyone(officer, club)
  finish_and_take_back(officer, club, handovers.at("handovers").item(0))
  disk_use.keeping_under_limit(() => confirm_watches(officer, club))

  _ = exec.stop(server, :kill, 0s)
  server = built_server.start(shows_log: false)
  saved = timed_get(officer, "/clubs/{club}/handovers")
  if not saved.at("handovers").items().all(it => it.at("practice").items().count() == 2) {
    panic("a confirmation is lost")
  }

  built_server.stop_cleanly(server)
}
