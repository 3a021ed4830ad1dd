// The people who use the real server in a scene, and the requests that they set a club up with. A
// club or a duty is given by its path.
import format { Flat }
import json { Json }
import server/scenarios { Reply, TestClient, anonymous, as_user }
import ./duty { Duty }
import ./helpers { leaving }
import ./profile { Profile }

pub data Person { client: TestClient, id: Text }

fn credentials(name: Str) -> Text { "name={name}&password={name}+password" }

pub fn sign_up(name: Str) -> Person {
  joined = anonymous().post("/join", credentials(name), :form)
  Person { client: as_user(name).with_login(joined), id: joined.text_at("id") }
}

pub fn Person.log_in(edit self) {
  @client =
    as_user(@client.name).with_login(anonymous().post("/login", credentials(@client.name), :form))
}

pub fn Person.get(self, path: Str) -> Reply { @client.get(path) }
pub fn Person.put(self, path: Str, body: Str) -> Reply { @client.put(path, body) }
pub fn Person.post(self, path: Str, body: Str) -> Reply { @client.post(path, body) }
pub fn Person.delete(self, path: Str) -> Reply { @client.delete(path) }

// A club and its systems are named after their founder, so that a leak between clubs would show.
pub fn Person.found_club(self, profile: Profile = leaving("2027-06-15")) -> Text {
  body = json.object().put("name", "{@client.name} club").put("profile", profile).finish()
  "/clubs/{@post("/clubs", body).text_at("id")}"
}

pub fn Person.apply(self, club: Str, profile: Profile) {
  expect @put("{club}/application", json.encode(profile)).text_at("id") == @id
}

pub fn Person.admit(self, club: Str, applicant: Person) -> Reply {
  @post("{club}/applications/{applicant.id}/admit", "")
}

// Signs someone up, and admits them.
pub fn Person.recruit(self, club: Str, name: Str, profile: Profile) -> Person {
  person = sign_up(name)
  person.apply(club, profile)
  expect @admit(club, person).status() == 204
  person
}

pub fn Person.set_profile(self, club: Str, profile: Profile) -> Reply {
  @put("{club}/profile", json.encode(profile))
}

pub fn Person.set_role(self, club: Str, member: Person, role: Str) -> Reply {
  @put("{club}/members/{member.id}/role", json.object().put("role", role).finish())
}

// Returns its id.
pub fn Person.add_system(self, club: Str) -> Text {
  @post("{club}/systems", json.object().put("name", "{@client.name} mail").finish()).text_at("id")
}

data NewDuty is Json { duty: Flat<Duty>, qualified: List<Text> }

pub fn new_duty_body(duty: Duty, qualified: [Person]) -> Text {
  json.encode(NewDuty { duty: Flat(duty), qualified: qualified.map(person => person.id) })
}

// Returns its path.
pub fn Person.add_duty(self, club: Str, duty: Duty, qualified: [Person]) -> Text {
  reply = @post("{club}/duties", new_duty_body(duty, qualified))
  expect reply.status() == 201
  "{club}/duties/{reply.text_at("id")}"
}

pub fn Person.assign(self, duty: Str, member: Person) -> Reply {
  @put("{duty}/assigned/{member.id}", "")
}

pub fn handover_path(duty: Str, successor: Person) -> Text { "{duty}/handovers/{successor.id}" }

// The successor replaces the officer who agrees it, unless another leaver is given.
pub fn Person.agree(self, duty: Str, successor: Person, leaver: Person? = none) -> Reply {
  body = json.object().put("replaces", leaver?.id else @id).finish()
  reply = @put(handover_path(duty, successor), body)
  expect reply.status() == 200 and reply.text_at("status") == "open"
  reply
}

pub fn Person.confirm(self, duty: Str, successor: Person, step: Str, on: Str) -> Reply {
  body = json.object().put("step", step).put("on", on).finish()
  @post("{handover_path(duty, successor)}/practice", body)
}

pub fn Person.delete_practice(self, duty: Str, successor: Person, on: Str) -> Reply {
  @delete("{handover_path(duty, successor)}/practice/{on}")
}

data NewSession is Json { on: Text, teacher: Text }

// Each session is a day in 2027, like "02-05", and its teacher.
pub fn sessions_body(sessions: [(Str, Person)]) -> Text {
  listed = sessions.map(((on, teacher)) => NewSession { on: "2027-{on}", teacher: teacher.id })
  json.object().put("sessions", listed).finish()
}

pub fn booking_path(duty: Str, successor: Person) -> Text {
  "{handover_path(duty, successor)}/booking"
}

// Books their own handover. Returns the booking's status, or the code that it's refused with.
pub fn Person.book(self, duty: Str, sessions: [(Str, Person)]) -> Text {
  reply = @put(booking_path(duty, self), sessions_body(sessions))
  expect reply.status() is 200 | 409
  reply.text_at(if reply.status() == 200 { "booking.status" } else { "error" })
}

pub fn Person.post_bookings(self, club: Str, finish_by: Str) -> Reply {
  @post("{club}/bookings", json.object().put("finish_by", finish_by).finish())
}
