// Taking back a confirmation through the real server. Each scene is on Friday 2027-01-08.
import json
import tasks
import server/scenarios { Reply, as_user, kill, start }
import ./duty { Duty, RequiredPractice }
import ./helpers { leaving }
import ./people { Person, sign_up }
import ./scenes { new_scene, on_friday, Scene }

fn Scene.weekly(self, name: Str) -> Duty { @duty(name, "2026-12-04", :week) }

// Ann looks after Friday's Updates, which only she can do. Bo is to replace her.
fn with_handover(play: fn(Scene)) {
  on_friday(() => {
    var scene = new_scene(leaving("2027-06-15"))
    Scene { club, ann, bo, .. } = scene
    scene.updates = ann.add_duty(club, scene.weekly("Updates"), [ann])
    expect ann.assign(scene.updates, ann).status() == 200
    _ = ann.agree(scene.updates, bo)
    play(scene)
  })
}

fn with_watch(play: fn(Scene)) {
  with_handover(scene => {
    Scene { ann, bo, updates, .. } = scene
    expect ann.confirm(updates, bo, "watch", "2026-12-18").text_at("status") == "open"
    play(scene)
  })
}

fn with_handover_done(play: fn(Scene)) {
  with_watch(scene => {
    Scene { ann, bo, updates, .. } = scene
    expect ann.confirm(updates, bo, "perform", "2027-01-01").text_at("status") == "done"
    play(scene)
  })
}

// Ann takes back Bo's practice.
fn Scene.take_back(self, on: Str) -> Reply { @ann.delete_practice(@updates, @bo, on) }

// The handover in a reply, like "open, watch 2026-12-18".
fn describe(reply: Reply) -> Text {
  expect reply.status() == 200
  practice = json.parse(reply.body)
    .at("practice")
    .items()
    .map(it => ", {it.at("step").text()} {it.at("on").text()}")
  reply.text_at("status") + practice.join("")
}

// The names of those who are "qualified" for Updates, or "assigned" it.
fn Scene.who_is(self, field: Str) -> Text {
  ids = @cy.get("{@club}/duties").json_at("duties.0.{field}")
  [@ann, @bo, @cy].filter(it => ids.contains(it.id)).map(it => it.client.name).join(" ")
}

fn Scene.known_through(self) -> Text {
  @cy.get("{@club}/forecast").text_at("systems.0.duties.0.known_through")
}

fn Scene.risk(self) -> Text { @cy.get("{@club}/plan").text_at("flags.0.risk") }

const both_steps = "unbooked on_time: 06-04 ann, 06-11 ann"

test "a step that's taken back is planned again, and can be confirmed again" with scenarios {
  with_watch(scene => {
    Scene { ann, bo, updates, .. } = scene
    expect scene.planned("bo") == "unbooked on_time: 06-11 ann"
    expect describe(scene.take_back("2026-12-18")) == "open"
    expect scene.planned("bo") == both_steps
    kill()
    start([])
    expect scene.planned("bo") == both_steps
    expect scene.take_back("2026-12-18").status() == 404

    expect ann.confirm(updates, bo, "watch", "2026-12-11").text_at("status") == "open"
    expect ann.confirm(updates, bo, "perform", "2026-12-18").text_at("status") == "done"
  })
}

test "only an officer takes back practice, and only by its successor and its day" with scenarios {
  with_watch(scene => {
    Scene { ann, bo, cy, updates, .. } = scene
    saved = scene.handovers().body
    for member in [bo, cy] {
      expect member.delete_practice(updates, bo, "2026-12-18").status() == 403
    }

    expect bo.delete_practice(updates, bo, "2026-12-11").status() == 403
    expect sign_up("zed").delete_practice(updates, bo, "2026-12-18").status() == 404
    for on in ["2026-12-11", "2026-02-30", "latest"] { expect scene.take_back(on).status() == 404 }
    expect ann.delete_practice(updates, cy, "2026-12-18").status() == 404
    expect scene.handovers().body == saved
  })
}

fn Scene.expect_to_reopen(self) {
  expect @who_is("assigned") == "bo" and @known_through() == "2029-06-15"
  refused = @take_back("2026-12-18")
  expect refused.status() == 409 and refused.text_at("error") == "not_latest"

  expect describe(@take_back("2027-01-01")) == "open, watch 2026-12-18"
  expect @who_is("qualified") == "ann" and @who_is("assigned") == "ann bo"
  expect @known_through() == "2027-06-15" and @risk() == "awaiting_practice"
  expect @planned("bo") == "unbooked on_time: 06-11 ann"
  expect describe(@take_back("2026-12-18")) == "open"
}

test "a handover that was done is open again, and its leaver has the duty" with scenarios {
  with_handover_done(scene => scene.expect_to_reopen())
}

// The last release without this route saved these, just after Ann confirmed Bo's performance.
const done_files = embed "../test/before_taking_back/"
const done_replies: [u8] = embed "../test/before_taking_back_replies.json"

// A scene can't check a password that the real server hashed, so this uses their saved session.
fn saved_person(replies: json.Doc, name: Str) -> Person {
  bearer = "Bearer {replies.at(name).at("token").text()}"
  Person {
    client: as_user(name).with_header("authorization", bearer),
    id: replies.at(name).at("id").text(),
  }
}

// The scene in the files that the server was started on.
fn saved_scene(replies: json.Doc) -> Scene {
  (ann, bo, cy) =
    (saved_person(replies, "ann"), saved_person(replies, "bo"), saved_person(replies, "cy"))
  club = "/clubs/{ann.get("/clubs").text_at("clubs.0.id")}"
  duties = ann.get("{club}/duties")
  updates = "{club}/duties/{duties.text_at("duties.0.id")}"
  Scene { club, system_id: duties.text_at("duties.0.system_id"), ann, bo, cy, updates }
}

test "a club that was already saved opens as it was, and its practice can be taken back"
    with scenarios {
  on_friday(done_files, () => {
    replies = json.parse(done_replies)
    scene = saved_scene(replies)
    for name in ["forecast", "plan"] {
      expect scene.ann.get("{scene.club}/{name}").body == replies.at(name).json()
    }

    scene.expect_to_reopen()
  })
}

// Bo has finished his handover, and Cy is to replace him.
fn with_bo_to_hand_on(play: fn(Scene)) {
  with_handover(scene => {
    Scene { ann, bo, cy, updates, .. } = scene
    expect ann.confirm(updates, bo, "watch", "2026-12-04").text_at("status") == "open"
    expect ann.confirm(updates, bo, "perform", "2026-12-11").text_at("status") == "done"
    _ = ann.agree(updates, cy, leaver: bo)
    play(scene)
  })
}

// Ann is refused the successor's practice of that day, because of the learner's.
fn Scene.expect_relied_on(self, successor: Person, on: Str, learner: Person) {
  saved = @handovers().body
  refused = @ann.delete_practice(@updates, successor, on)
  expect refused.status() == 409 and refused.text_at("error") == "relied_on"
  expect refused.text_at("message").words().has(learner.client.name)
  expect @handovers().body == saved
}

test "a qualification is taken back only after the practice that rests on it" with scenarios {
  with_bo_to_hand_on(scene => {
    Scene { ann, bo, cy, updates, .. } = scene
    expect bo.confirm(updates, cy, "watch", "2026-12-18").text_at("status") == "open"
    expect bo.confirm(updates, cy, "perform", "2026-12-25").text_at("status") == "done"
    scene.expect_relied_on(bo, "2026-12-11", cy)
    expect scene.take_back("2026-12-04").text_at("error") == "not_latest"
    expect bo.delete_practice(updates, bo, "2026-12-11").status() == 403

    expect ann.delete_practice(updates, cy, "2026-12-25").status() == 200
    expect ann.delete("{updates}/handovers/{cy.id}").status() == 204
    scene.expect_relied_on(bo, "2026-12-11", cy)

    expect ann.delete_practice(updates, cy, "2026-12-18").status() == 200
    expect scene.take_back("2026-12-11").status() == 200
    expect scene.who_is("qualified") == "ann" and scene.known_through() == "2027-06-15"
  })
}

test "practice that another confirmed, or of another duty, doesn't rest on it" with scenarios {
  with_bo_to_hand_on(scene => {
    Scene { ann, bo, cy, updates, .. } = scene
    expect ann.confirm(updates, cy, "watch", "2026-12-18").text_at("status") == "open"
    expect ann.confirm(updates, cy, "perform", "2026-12-25").text_at("status") == "done"
    backups = ann.add_duty(scene.club, scene.weekly("Backups"), [ann, bo])
    _ = ann.agree(backups, cy)
    expect bo.confirm(backups, cy, "watch", "2026-12-18").status() == 201

    expect scene.take_back("2026-12-11").status() == 200
    expect scene.who_is("qualified") == "ann cy"
  })
}

// The last release without `relied_on` saved these. Bo confirmed all of Cy's practice, Ann took
// back his performance, and Cy then confirmed that he performed on 2027-01-01.
const circle_files = embed "../test/before_relied_on/"
const circle_replies: [u8] = embed "../test/before_relied_on_replies.json"

test "a saved club in which two vouch for each other is undone from its end" with scenarios {
  on_friday(circle_files, () => {
    scene = saved_scene(json.parse(circle_replies))
    Scene { ann, bo, cy, updates, .. } = scene
    expect scene.who_is("qualified") == "ann bo cy"
    scene.expect_relied_on(cy, "2026-12-25", bo)
    expect scene.take_back("2027-01-01").status() == 200
    expect ann.delete_practice(updates, cy, "2026-12-25").status() == 200
  })
}

test "taking back removes the handover's booking" with scenarios {
  with_watch(scene => {
    expect scene.book(scene.updates, ["02-05"]) == "booked"
    expect scene.take_back("2026-12-18").json_at("booking") == "null"
    expect scene.agenda(scene.ann).is_empty() and scene.agenda(scene.bo).is_empty()
    expect scene.planned("bo") == both_steps
    expect scene.book(scene.updates, ["02-05", "02-12"]) == "booked"
  })
}

test "a booking lapses when its teacher's qualification is taken back" with scenarios {
  with_handover_done(scene => {
    Scene { ann, bo, cy, updates, .. } = scene
    _ = ann.agree(updates, cy)
    expect cy.book(updates, [("02-05", ann), ("02-12", bo)]) == "booked"
    expect scene.take_back("2027-01-01").status() == 200
    expect scene.agenda(bo) == ["02-12 perform lapsed: Updates, cy with bo"]
    expect scene.planned("cy") == both_steps
  })
}

test "a handover that's called off stays so, and keeps the practice it requires" with scenarios {
  with_watch(scene => {
    Scene { ann, bo, updates, .. } = scene
    expect ann.delete("{updates}/handovers/{bo.id}").status() == 204
    demanding = Duty { ..scene.weekly("Updates"), practice: RequiredPractice { watches: 2 } }
    expect ann.put(updates, json.encode(demanding)).status() == 200

    expect describe(scene.take_back("2026-12-18")) == "called_off"
    expect scene.who_is("assigned") == "ann"
    expect ann.agree(updates, bo).json_at("required") == `{"watches":1,"performs":1}`
    expect scene.planned("bo") == both_steps
  })
}

test "another officer takes back the confirmation of someone who was removed" with scenarios {
  with_handover_done(scene => {
    Scene { club, ann, bo, cy, updates, .. } = scene
    expect ann.set_role(scene.club, cy, "officer").status() == 204
    expect cy.delete("{club}/members/{ann.id}").status() == 204
    reply = cy.delete_practice(updates, bo, "2027-01-01")
    expect describe(reply) == "open, watch 2026-12-18" and reply.json_at("replaces") == "null"
    expect scene.who_is("qualified") == "" and scene.who_is("assigned") == "bo"
    expect scene.planned("bo") == "unbooked stalled: " and scene.risk() == "lost"
  })
}

test "someone who gets a duty back without being qualified can be proposed to learn it"
    with scenarios {
  with_handover_done(scene => {
    Scene { ann, bo, cy, updates, .. } = scene
    _ = ann.agree(updates, cy, leaver: bo)
    expect scene.take_back("2027-01-01").status() == 200

    // Finishing Cy's handover releases Bo, which calls off his own.
    expect ann.confirm(updates, cy, "watch", "2026-12-18").text_at("status") == "open"
    expect ann.confirm(updates, cy, "perform", "2027-01-01").text_at("status") == "done"
    expect ann.delete_practice(updates, cy, "2027-01-01").status() == 200
    expect ann.delete("{scene.club}/members/{cy.id}").status() == 204

    expect ann.get("{scene.club}/duties").text_at("duties.0.assigned.1") == bo.id
    plan = ann.get("{scene.club}/plan")
    expect plan.text_at("handovers.0.standing") == "proposed"
    expect plan.text_at("handovers.0.successor.name") == "bo"
  })
}

test "of several requests at once for one day, only one takes anything back" with scenarios {
  with_handover_done(scene => {
    Scene { ann, bo, cy, updates, .. } = scene
    expect ann.set_role(scene.club, cy, "officer").status() == 204
    statuses = simulate(only: [], () => {
      tasks.map([ann, bo, cy], caller => caller.delete_practice(updates, bo, "2027-01-01").status())
    })

    expect statuses.sorted() == [200, 403, 404]
    expect scene.handovers().int_at("handovers.0.practice.size") == 1
  })
}

test "whatever fails, a confirmation is taken back whole or not at all" with scenarios {
  with_handover_done(scene => {
    reply = simulate(() => scene.take_back("2027-01-01"))
    saved = "{scene.who_is("qualified")} / {scene.who_is("assigned")}"
    expect saved == "ann / ann bo" or (saved == "ann bo / bo" and reply.end is not :status(200))
  })
}
