// A club of three on the real server, for the scenes of several files. Each begins on Friday
// 2027-01-08, and a date without a year is in 2027.
import json
import server/scenarios { Reply, hour, move_clock, start, write_file }
import ./duty { Duty }
import ./helpers { date, duty_from, leaving }
import ./main
import ./people { Person, sign_up }
import ./profile { Profile }
import ./schedule { Interval }

// A scene's clock starts on a Monday in March. The old saves were made earlier on this Friday.
const friday_afternoon = date("2027-01-08").start_of_day() + 14 * hour

// Starts the server on that Friday, with these files in its data folder.
pub fn on_friday(saved: [(Str, [u8])] = [], play: fn()) {
  scenarios.run(main.main, autostart: false, () => {
    for (name, contents) in saved { write_file("data/{name}", contents) }
    move_clock(friday_afternoon - Clock.now())
    start([])
    play()
  })
}

// The club and its duties are given by their paths.
pub data Scene {
  club: Text,
  system_id: Text,
  ann: Person,
  bo: Person,
  cy: Person,
  backups: Text = "",
  updates: Text = "",
}

// Ann is the officer, and the club has no duties yet.
pub fn new_scene(anns_profile: Profile) -> Scene {
  ann = sign_up("ann")
  club = ann.found_club(anns_profile)
  Scene {
    club,
    system_id: ann.add_system(club),
    ann,
    bo: ann.recruit(club, "bo", leaving("2029-06-15")),
    cy: ann.recruit(club, "cy", leaving("2030-06-15")),
  }
}

// A duty for the club's system.
pub fn Scene.duty(self, name: Str, first_on: Str, interval: Interval) -> Duty {
  Duty { ..duty_from(first_on, interval), system_id: @system_id, name }
}

pub fn Scene.set_profile(self, person: Person, profile: Profile) {
  expect person.set_profile(@club, profile).status() == 200
}

// Bo books these days with Ann.
pub fn Scene.book(self, duty: Str, days: [Str]) -> Text {
  @bo.book(duty, days.map(on => (on, @ann)))
}

pub fn day_of(session: json.Node) -> Text { session.at("on").text().trim_prefix("2027-") }

pub fn Scene.handovers(self) -> Reply { @cy.get("{@club}/handovers") }

pub fn name_at(node: json.Node, field: Str) -> Text {
  node.at(field).at("name").as_text() else node.at(field).json()
}

// The plan's handover of Updates to this successor, like "booked on_time: 02-05 ann, 02-12 ann".
pub fn Scene.planned(self, successor: Str) -> Text {
  plan = json.parse(@cy.get("{@club}/plan").body)
  for it in plan.at("handovers").items() {
    if name_at(it, "duty") != "Updates" or name_at(it, "successor") != successor { continue }
    sessions = it.at("sessions").items().map(one => "{day_of(one)} {name_at(one, "teacher")}")
    state = if it.at("booked").bool() { "booked" } else { "unbooked" }
    return "{state} {it.at("timing").text()}: {sessions.join(", ")}"
  }

  "missing"
}

// Each is like "02-05 watch booked: Updates, bo with ann".
pub fn Scene.agenda(self, person: Person) -> List<Text> {
  json.parse(person.get("{@club}/agenda").body).at("sessions").items().map(it => {
    "{day_of(it)} {it.at("step").text()} {it.at("status").text()}: "
      + "{name_at(it, "duty")}, {name_at(it, "successor")} with {name_at(it, "teacher")}"
  })
}
