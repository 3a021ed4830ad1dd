// A club of three on the real server, for the scenes of several files. A date without a year is in
// 2027.
import json
import server/scenarios { Reply, TestClient, anonymous, as_user }
import ./helpers { leaving }
import ./profile { Profile }

pub data Person { client: TestClient, id: Text }

// The club and its duties are given by their paths.
pub data Scene {
  club: Text,
  system_id: Text,
  ann: Person,
  bo: Person,
  cy: Person,
  backups: Text = "",
  updates: Text = "",
}

pub fn sign_up(name: Str) -> Person {
  joined = anonymous().post("/join", "name={name}&password={name}+password", :form)
  Person { client: as_user(name).with_login(joined), id: joined.text_at("id") }
}

pub fn recruit(officer: Person, club: Str, name: Str, last_day: Str) -> Person {
  person = sign_up(name)
  expect person.client.put("{club}/application", json.encode(leaving(last_day))).status() == 200
  expect officer.client.post("{club}/applications/{person.id}/admit", "").status() == 204
  person
}

// Ann is the officer, and the club has no duties yet.
pub fn new_scene(anns_profile: Profile) -> Scene {
  ann = sign_up("ann")
  new_club = json.object().put("name", "Hackers").put("profile", anns_profile).finish()
  club = "/clubs/{ann.client.post("/clubs", new_club).text_at("id")}"
  Scene {
    club,
    system_id: ann.client.post("{club}/systems", `{"name":"Mail"}`).text_at("id"),
    ann,
    bo: recruit(ann, club, "bo", "2029-06-15"),
    cy: recruit(ann, club, "cy", "2030-06-15"),
  }
}

pub fn Person.log_in(edit self) {
  form = "name={@client.name}&password={@client.name}+password"
  @client = as_user(@client.name).with_login(anonymous().post("/login", form, :form))
}

pub fn Scene.agree(self, duty: Str, successor: Person) -> Reply {
  body = json.object().put("replaces", @ann.id).finish()
  reply = @ann.client.put("{duty}/handovers/{successor.id}", body)
  expect reply.status() == 200
  reply
}

pub fn Scene.set_profile(self, person: Person, profile: Profile) {
  expect person.client.put("{@club}/profile", json.encode(profile)).status() == 200
}

pub fn booking_path(duty: Str, successor: Person) -> Text {
  "{duty}/handovers/{successor.id}/booking"
}

pub fn sessions_body(sessions: [(Str, Person)]) -> Text {
  listed = sessions.map(((on, teacher)) => {
    json.object().put("on", "2027-{on}").put("teacher", teacher.id).finish()
  })

  "\{\"sessions\":[{listed.join(",")}]}"
}

// Books their own handover. Returns the booking's status, or the code that it's refused with.
pub fn Person.book(self, duty: Str, sessions: [(Str, Person)]) -> Text {
  reply = @client.put(booking_path(duty, self), sessions_body(sessions))
  expect reply.status() is 200 | 409
  reply.text_at(if reply.status() == 200 { "booking.status" } else { "error" })
}

// Bo books these days with Ann.
pub fn Scene.book(self, duty: Str, days: [Str]) -> Text {
  @bo.book(duty, days.map(on => (on, @ann)))
}

pub fn day_of(session: json.Node) -> Text { session.at("on").text().trim_prefix("2027-") }

pub fn Scene.handovers(self) -> Reply { @cy.client.get("{@club}/handovers") }

pub fn name_at(node: json.Node, field: Str) -> Text {
  node.at(field).at("name").as_text() else node.at(field).json()
}

// The plan's handover of Updates to this successor, like "booked on_time: 02-05 ann, 02-12 ann".
pub fn Scene.planned(self, successor: Str) -> Text {
  plan = json.parse(@cy.client.get("{@club}/plan").body)
  for it in plan.at("handovers").items() {
    if name_at(it, "duty") != "Updates" or name_at(it, "successor") != successor { continue }
    sessions = it.at("sessions").items().map(one => "{day_of(one)} {name_at(one, "teacher")}")
    state = if it.at("booked").bool() { "booked" } else { "unbooked" }
    return "{state} {it.at("timing").text()}: {sessions.join(", ")}"
  }

  "missing"
}

// Each is like "02-05 watch booked: Updates, bo with ann".
pub fn Scene.agenda(self, person: Person) -> List<Text> {
  json.parse(person.client.get("{@club}/agenda").body).at("sessions").items().map(it => {
    "{day_of(it)} {it.at("step").text()} {it.at("status").text()}: "
      + "{name_at(it, "duty")}, {name_at(it, "successor")} with {name_at(it, "teacher")}"
  })
}
