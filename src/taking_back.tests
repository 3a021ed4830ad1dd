// Taking back a confirmation through the real server. Each scene is on Friday 2027-01-08.
import json
import tasks
import server/scenarios {
  Reply, anonymous, as_user, day, hour, kill, move_clock, start, write_file,
}
import ./duty { Duty, RequiredPractice }
import ./helpers { date, leaving }
import ./main
import ./scenes { new_scene, Person, Scene, sign_up }
import ./schedule { Schedule }

fn Scene.updates_duty(self) -> Duty {
  schedule = Schedule { every: :week, first_on: date("2026-12-04") }
  Duty { system_id: @system_id, name: "Updates", schedule }
}

// Returns its path.
fn Scene.list_duty(self, duty: Duty, qualified: [Person]) -> Text {
  ids = json.encode(qualified.map(it => it.id))
  body = "{json.encode(duty).trim_suffix("}")},\"qualified\":{ids}}"
  "{@club}/duties/{@ann.client.post("{@club}/duties", body).text_at("id")}"
}

// Ann looks after Friday's Updates, which only she can do. Bo is to replace her.
fn with_handover(play: fn(Scene)) {
  scenarios.run(main.main, autostart: false, () => {
    move_clock(-52 * day)
    start([])
    var scene = new_scene(leaving("2027-06-15"))
    Scene { ann, bo, .. } = scene
    scene.updates = scene.list_duty(scene.updates_duty(), [ann])
    expect ann.client.put("{scene.updates}/assigned/{ann.id}", "").status() == 200
    _ = scene.agree(scene.updates, bo)
    play(scene)
  })
}

fn with_watch(play: fn(Scene)) {
  with_handover(scene => {
    expect scene.confirm(scene.ann, scene.bo, "watch", "2026-12-18") == "open"
    play(scene)
  })
}

// Returns the handover's status.
fn Scene.confirm(self, teacher: Person, successor: Person, step: Str, on: Str) -> Text {
  body = json.object().put("step", step).put("on", on).finish()
  teacher.client.post("{@updates}/handovers/{successor.id}/practice", body).text_at("status")
}

fn with_handover_done(play: fn(Scene)) {
  with_watch(scene => {
    expect scene.confirm(scene.ann, scene.bo, "perform", "2027-01-01") == "done"
    play(scene)
  })
}

fn Scene.delete_practice(self, caller: Person, successor: Person, on: Str) -> Reply {
  caller.client.delete("{@updates}/handovers/{successor.id}/practice/{on}")
}

// Ann takes back Bo's practice.
fn Scene.take_back(self, on: Str) -> Reply { @delete_practice(@ann, @bo, on) }

// The handover in a reply, like "open, watch 2026-12-18".
fn describe(reply: Reply) -> Text {
  expect reply.status() == 200
  practice = json.parse(reply.body)
    .at("practice")
    .items()
    .map(it => ", {it.at("step").text()} {it.at("on").text()}")
  reply.text_at("status") + practice.join("")
}

// The names of those who are "qualified" for Updates, or "assigned" it.
fn Scene.who_is(self, field: Str) -> Text {
  ids = @cy.client.get("{@club}/duties").json_at("duties.0.{field}")
  [@ann, @bo, @cy].filter(it => ids.contains(it.id)).map(it => it.client.name).join(" ")
}

fn Scene.known_through(self) -> Text {
  @cy.client.get("{@club}/forecast").text_at("systems.0.duties.0.known_through")
}

fn Scene.risk(self) -> Text { @cy.client.get("{@club}/plan").text_at("flags.0.risk") }

fn Scene.appoint(self, person: Person) {
  expect @ann.client.put("{@club}/members/{person.id}/role", `{"role":"officer"}`).status() == 204
}

const both_steps = "unbooked on_time: 06-04 ann, 06-11 ann"

test "a step that's taken back is planned again, and can be confirmed again" with scenarios {
  with_watch(scene => {
    expect scene.planned("bo") == "unbooked on_time: 06-11 ann"
    expect describe(scene.take_back("2026-12-18")) == "open"
    expect scene.planned("bo") == both_steps
    kill()
    start([])
    expect scene.planned("bo") == both_steps
    expect scene.take_back("2026-12-18").status() == 404

    expect scene.confirm(scene.ann, scene.bo, "watch", "2026-12-11") == "open"
    expect scene.confirm(scene.ann, scene.bo, "perform", "2026-12-18") == "done"
  })
}

test "only an officer takes back practice, and only by its successor and its day" with scenarios {
  with_watch(scene => {
    Scene { ann, bo, cy, .. } = scene
    saved = scene.handovers().body
    for member in [bo, cy] {
      expect scene.delete_practice(member, bo, "2026-12-18").status() == 403
    }

    expect scene.delete_practice(bo, bo, "2026-12-11").status() == 403
    expect scene.delete_practice(sign_up("zed"), bo, "2026-12-18").status() == 404
    for on in ["2026-12-11", "2026-02-30", "latest"] { expect scene.take_back(on).status() == 404 }
    expect scene.delete_practice(ann, cy, "2026-12-18").status() == 404
    expect scene.handovers().body == saved
  })
}

fn Scene.expect_to_reopen(self) {
  expect @who_is("assigned") == "bo" and @known_through() == "2029-06-15"
  refused = @take_back("2026-12-18")
  expect refused.status() == 409 and refused.text_at("error") == "not_latest"

  expect describe(@take_back("2027-01-01")) == "open, watch 2026-12-18"
  expect @who_is("qualified") == "ann" and @who_is("assigned") == "ann bo"
  expect @known_through() == "2027-06-15" and @risk() == "awaiting_practice"
  expect @planned("bo") == "unbooked on_time: 06-11 ann"
  expect describe(@take_back("2026-12-18")) == "open"
}

test "a handover that was done is open again, and its leaver has the duty" with scenarios {
  with_handover_done(scene => scene.expect_to_reopen())
}

// The last release without this route saved these, just after Ann confirmed Bo's performance.
const old_files = embed "../test/before_taking_back/"
const old_replies: [u8] = embed "../test/before_taking_back_replies.json"

// A scene can't check a password that the real server hashed, so this uses their saved session.
fn saved_person(replies: json.Doc, name: Str) -> Person {
  bearer = "Bearer {replies.at(name).at("token").text()}"
  Person {
    client: as_user(name).with_header("authorization", bearer),
    id: replies.at(name).at("id").text(),
  }
}

// Starts the server on the files that it has been given.
fn saved_scene(replies: json.Doc) -> Scene {
  start([])
  (ann, bo, cy) =
    (saved_person(replies, "ann"), saved_person(replies, "bo"), saved_person(replies, "cy"))
  club = "/clubs/{ann.client.get("/clubs").text_at("clubs.0.id")}"
  duties = ann.client.get("{club}/duties")
  updates = "{club}/duties/{duties.text_at("duties.0.id")}"
  Scene { club, system_id: duties.text_at("duties.0.system_id"), ann, bo, cy, updates }
}

test "a club that was already saved opens as it was, and its practice can be taken back"
    with scenarios {
  scenarios.run(main.main, autostart: false, () => {
    for (name, contents) in old_files { write_file("data/{name}", contents) }
    move_clock(-52 * day + 3 * hour)
    replies = json.parse(old_replies)
    scene = saved_scene(replies)
    for name in ["forecast", "plan"] {
      expect scene.ann.client.get("{scene.club}/{name}").body == replies.at(name).json()
    }

    scene.expect_to_reopen()
  })
}

// Bo has finished his handover, and Cy is to replace him.
fn with_bo_to_hand_on(play: fn(Scene)) {
  with_handover(scene => {
    Scene { ann, bo, cy, updates, .. } = scene
    expect scene.confirm(ann, bo, "watch", "2026-12-04") == "open"
    expect scene.confirm(ann, bo, "perform", "2026-12-11") == "done"
    body = json.object().put("replaces", bo.id).finish()
    expect ann.client.put("{updates}/handovers/{cy.id}", body).status() == 200
    play(scene)
  })
}

// Ann is refused the successor's practice of that day, because of the learner's.
fn Scene.expect_relied_on(self, successor: Person, on: Str, learner: Person) {
  saved = @handovers().body
  refused = @delete_practice(@ann, successor, on)
  expect refused.status() == 409 and refused.text_at("error") == "relied_on"
  expect refused.text_at("message").words().has(learner.client.name)
  expect @handovers().body == saved
}

test "a qualification is taken back only after the practice that rests on it" with scenarios {
  with_bo_to_hand_on(scene => {
    Scene { ann, bo, cy, updates, .. } = scene
    expect scene.confirm(bo, cy, "watch", "2026-12-18") == "open"
    expect scene.confirm(bo, cy, "perform", "2026-12-25") == "done"
    scene.expect_relied_on(bo, "2026-12-11", cy)
    expect scene.take_back("2026-12-04").text_at("error") == "not_latest"
    expect scene.delete_practice(bo, bo, "2026-12-11").status() == 403

    expect scene.delete_practice(ann, cy, "2026-12-25").status() == 200
    expect ann.client.delete("{updates}/handovers/{cy.id}").status() == 204
    scene.expect_relied_on(bo, "2026-12-11", cy)

    expect scene.delete_practice(ann, cy, "2026-12-18").status() == 200
    expect scene.take_back("2026-12-11").status() == 200
    expect scene.who_is("qualified") == "ann" and scene.known_through() == "2027-06-15"
  })
}

test "practice that another confirmed, or of another duty, doesn't rest on it" with scenarios {
  with_bo_to_hand_on(scene => {
    Scene { ann, bo, cy, .. } = scene
    expect scene.confirm(ann, cy, "watch", "2026-12-18") == "open"
    expect scene.confirm(ann, cy, "perform", "2026-12-25") == "done"
    backups = scene.list_duty(Duty { ..scene.updates_duty(), name: "Backups" }, [ann, bo])
    _ = scene.agree(backups, cy)
    watch = `{"step":"watch","on":"2026-12-18"}`
    expect bo.client.post("{backups}/handovers/{cy.id}/practice", watch).status() == 201

    expect scene.take_back("2026-12-11").status() == 200
    expect scene.who_is("qualified") == "ann cy"
  })
}

// The last release without `relied_on` saved these. Bo confirmed all of Cy's practice, Ann took
// back his performance, and Cy then confirmed that he performed on 2027-01-01.
const circle_files = embed "../test/before_relied_on/"
const circle_replies: [u8] = embed "../test/before_relied_on_replies.json"

test "a saved club in which two vouch for each other is undone from its end" with scenarios {
  scenarios.run(main.main, autostart: false, () => {
    for (name, contents) in circle_files { write_file("data/{name}", contents) }
    move_clock(-52 * day + 5 * hour)
    scene = saved_scene(json.parse(circle_replies))
    Scene { ann, bo, cy, .. } = scene
    expect scene.who_is("qualified") == "ann bo cy"
    scene.expect_relied_on(cy, "2026-12-25", bo)
    expect scene.take_back("2027-01-01").status() == 200
    expect scene.delete_practice(ann, cy, "2026-12-25").status() == 200
  })
}

test "taking back removes the handover's booking" with scenarios {
  with_watch(scene => {
    expect scene.book(scene.updates, ["02-05"]) == "booked"
    expect scene.take_back("2026-12-18").json_at("booking") == "null"
    expect scene.agenda(scene.ann).is_empty() and scene.agenda(scene.bo).is_empty()
    expect scene.planned("bo") == both_steps
    expect scene.book(scene.updates, ["02-05", "02-12"]) == "booked"
  })
}

test "a booking lapses when its teacher's qualification is taken back" with scenarios {
  with_handover_done(scene => {
    Scene { bo, cy, updates, .. } = scene
    _ = scene.agree(updates, cy)
    expect cy.book(updates, [("02-05", scene.ann), ("02-12", bo)]) == "booked"
    expect scene.take_back("2027-01-01").status() == 200
    expect scene.agenda(bo) == ["02-12 perform lapsed: Updates, cy with bo"]
    expect scene.planned("cy") == both_steps
  })
}

test "a handover that's called off stays so, and keeps the practice it requires" with scenarios {
  with_watch(scene => {
    Scene { ann, bo, updates, .. } = scene
    expect ann.client.delete("{updates}/handovers/{bo.id}").status() == 204
    demanding = Duty { ..scene.updates_duty(), practice: RequiredPractice { watches: 2 } }
    expect ann.client.put(updates, json.encode(demanding)).status() == 200

    expect describe(scene.take_back("2026-12-18")) == "called_off"
    expect scene.who_is("assigned") == "ann"
    expect scene.agree(updates, bo).json_at("required") == `{"watches":1,"performs":1}`
    expect scene.planned("bo") == both_steps
  })
}

test "another officer takes back the confirmation of someone who was removed" with scenarios {
  with_handover_done(scene => {
    Scene { club, ann, bo, cy, .. } = scene
    scene.appoint(cy)
    expect cy.client.delete("{club}/members/{ann.id}").status() == 204
    reply = scene.delete_practice(cy, bo, "2027-01-01")
    expect describe(reply) == "open, watch 2026-12-18" and reply.json_at("replaces") == "null"
    expect scene.who_is("qualified") == "" and scene.who_is("assigned") == "bo"
    expect scene.planned("bo") == "unbooked stalled: " and scene.risk() == "lost"
  })
}

test "someone who gets a duty back without being qualified can be proposed to learn it"
    with scenarios {
  with_handover_done(scene => {
    Scene { ann, bo, cy, updates, .. } = scene
    cys = "{updates}/handovers/{cy.id}"
    expect ann.client.put(cys, json.object().put("replaces", bo.id).finish()).status() == 200
    expect scene.take_back("2027-01-01").status() == 200

    // Finishing Cy's handover releases Bo, which calls off his own.
    expect scene.confirm(ann, cy, "watch", "2026-12-18") == "open"
    expect scene.confirm(ann, cy, "perform", "2027-01-01") == "done"
    expect scene.delete_practice(ann, cy, "2027-01-01").status() == 200
    expect ann.client.delete("{scene.club}/members/{cy.id}").status() == 204

    expect ann.client.get("{scene.club}/duties").text_at("duties.0.assigned.1") == bo.id
    plan = ann.client.get("{scene.club}/plan")
    expect plan.text_at("handovers.0.standing") == "proposed"
    expect plan.text_at("handovers.0.successor.name") == "bo"
  })
}

test "of several requests at once for one day, only one takes anything back" with scenarios {
  with_handover_done(scene => {
    Scene { ann, bo, cy, .. } = scene
    scene.appoint(cy)
    statuses = simulate(only: [], () => {
      tasks.map([ann, bo, cy], caller => scene.delete_practice(caller, bo, "2027-01-01").status())
    })

    expect statuses.sorted() == [200, 403, 404]
    expect scene.handovers().int_at("handovers.0.practice.size") == 1
  })
}

test "whatever fails, a confirmation is taken back whole or not at all" with scenarios {
  with_handover_done(scene => {
    reply = simulate(() => scene.take_back("2027-01-01"))
    saved = "{scene.who_is("qualified")} / {scene.who_is("assigned")}"
    expect saved == "ann / ann bo" or (saved == "ann bo / bo" and reply.end is not :status(200))
  })
}
