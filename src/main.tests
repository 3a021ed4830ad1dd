// These tests run the real server on a simulated network, disk and clock. Each begins on Monday
// 2027-03-01.
import json
import tasks
import server/access_test { Customer }
import server/request_search
import server/scenarios { Reply, TestClient, anonymous, as_user, day, kill, start, wait }
import server/two_worlds
import ./helpers { leaving, period }
import ./profile { Profile }

fn with_server(scenario: fn()) { scenarios.run(main, scenario) }

fn sign_up(name: Str) -> TestClient {
  as_user(name).with_login(anonymous().post("/join", "name={name}&password={name}+password", :form))
}

// Returns the new club's path. Its founder leaves on 2027-06-15.
fn found_club(founder: TestClient) -> Text {
  body = json.object().put("name", "{founder.name} club").put("profile", leaving("2027-06-15"))
  "/clubs/{founder.post("/clubs", body.finish()).text_at("id")}"
}

// Returns the applicant's id.
fn apply(applicant: TestClient, club: Str, profile: Profile) -> Text {
  applicant.put("{club}/application", json.encode(profile)).text_at("id")
}

// Signs someone up and has the officer admit them. Returns their client and their id.
fn recruit(officer: TestClient, club: Str, name: Str, profile: Profile) -> (TestClient, Text) {
  client = sign_up(name)
  id = apply(client, club, profile)
  expect officer.post("{club}/applications/{id}/admit", "").status() == 204
  (client, id)
}

const each_april = `{"every":"year","first_on":"2026-04-10","window_days":5}`
const each_day = `{"every":"day","first_on":"2025-04-10"}`
const each_monday = `{"every":"week","first_on":"2027-01-04"}`

fn add_system(officer: TestClient, club: Str) -> Text {
  officer.post("{club}/systems", json.object().put("name", "{officer.name} mail").finish())
    .text_at("id")
}

fn duty_body(system_id: Str, schedule: Str) -> Text {
  "\{\"system_id\":\"{system_id}\",\"name\":\"Renew\",\"schedule\":{schedule}}"
}

// Lists a duty in a system of its own, for which only the founder is qualified. Returns its path.
fn add_duty(founder: TestClient, club: Str, schedule: Str) -> Text {
  details = duty_body(add_system(founder, club), schedule).trim_suffix("}")
  reply =
    founder.post("{club}/duties", "{details},\"qualified\":[\"{founder_id(founder, club)}\"]}")
  "{club}/duties/{reply.text_at("id")}"
}

fn founder_id(client: TestClient, club: Str) -> Text { client.get(club).text_at("members.0.id") }

// Has the member replace the founder. Returns the handover's path.
fn agree(founder: TestClient, club: Str, duty: Str, successor_id: Str) -> Text {
  path = "{duty}/handovers/{successor_id}"
  body = json.object().put("replaces", founder_id(founder, club)).finish()
  expect founder.put(path, body).text_at("status") == "open"
  path
}

test "a club survives a crash, and only its members see it" with scenarios {
  with_server(() => {
    ann = sign_up("ann")
    club = found_club(ann)
    kill()
    start([])
    expect ann.get(club).text_at("members.0.role") == "officer"
    expect sign_up("bo").get(club).status() == 404
    expect anonymous().get(club).status() == 401
  })
}

test "a member states their skills, exams, limit and leaving date" with scenarios {
  with_server(() => {
    ann = sign_up("ann")
    club = found_club(ann)
    profile = `{"leaves_on":"2028-06-15","duty_limit":2,"skills":["dns"],`
      + `"exams":[{"from":"2027-05-01","through":"2027-05-09"}]}`
    expect ann.put("{club}/profile", profile).status() == 200

    for (good, bad) in [("2028", "2099"), ("05-09", "04-30"), ("06-15", "02-30"), (":2,", ":-1,")] {
      expect ann.put("{club}/profile", profile.replace(good, bad)).status() == 400
    }

    expect ann.get(club).json_at("members.0.profile") == profile
  })
}

test "an applicant is a member only once an officer admits them" with scenarios {
  with_server(() => {
    ann = sign_up("ann")
    club = found_club(ann)
    (bo, _) = recruit(ann, club, "bo", leaving("2029-06-15"))
    cy = sign_up("cy")
    cy_id = apply(cy, club, leaving("2030-06-15"))
    expect cy.get(club).status() == 404
    expect cy.post("{club}/applications/{cy_id}/admit", "").status() == 404
    expect bo.post("{club}/applications/{cy_id}/admit", "").status() == 403
    expect ann.get("{club}/applications").text_at("applications.0.name") == "cy"

    expect ann.post("{club}/applications/{cy_id}/admit", "").status() == 204
    expect cy.get(club).text_at("members.2.profile.leaves_on") == "2030-06-15"
    expect cy.get("/clubs").text_at("clubs.0.name") == "ann club"
    expect cy.put("{club}/application", json.encode(leaving("2030-06-15"))).status() == 409
  })
}

test "an application that was withdrawn or declined can't be admitted" with scenarios {
  with_server(() => {
    (ann, bo) = (sign_up("ann"), sign_up("bo"))
    club = found_club(ann)
    id = apply(bo, club, leaving("2029-06-15"))
    expect bo.delete("{club}/applications/{id}").status() == 204
    expect ann.post("{club}/applications/{id}/admit", "").status() == 404

    _ = apply(bo, club, leaving("2029-06-15"))
    expect ann.delete("{club}/applications/{id}").status() == 204
    expect ann.post("{club}/applications/{id}/admit", "").status() == 404
  })
}

test "only an officer appoints or removes others, and a member may leave" with scenarios {
  with_server(() => {
    ann = sign_up("ann")
    club = found_club(ann)
    (bo, bo_id) = recruit(ann, club, "bo", leaving("2029-06-15"))
    (cy, cy_id) = recruit(ann, club, "cy", leaving("2029-06-15"))
    expect bo.put("{club}/members/{bo_id}/role", `{"role":"officer"}`).status() == 403
    expect bo.delete("{club}/members/{cy_id}").status() == 403
    expect bo.delete(club).status() == 403

    expect bo.delete("{club}/members/{bo_id}").status() == 204
    expect ann.delete("{club}/members/{cy_id}").status() == 204
    expect bo.get(club).status() == 404 and cy.get(club).status() == 404
  })
}

test "when both officers step down at once, one is refused" with scenarios {
  with_server(() => {
    ann = sign_up("ann")
    club = found_club(ann)
    (bo, bo_id) = recruit(ann, club, "bo", leaving("2029-06-15"))
    expect ann.put("{club}/members/{bo_id}/role", `{"role":"officer"}`).status() == 204
    officers = [(ann, founder_id(ann, club)), (bo, bo_id)]
    statuses = simulate(only: [], () => tasks.map(officers, ((officer, id)) => {
      officer.put("{club}/members/{id}/role", `{"role":"member"}`).status()
    }))

    expect statuses.has(204) and statuses.has(409)
  })
}

test "an account is deleted with its applications, once it's in no club" with scenarios {
  with_server(() => {
    (ann, bo) = (sign_up("ann"), sign_up("bo"))
    club = found_club(ann)
    _ = apply(bo, club, leaving("2029-06-15"))
    expect bo.delete("/me").status() == 204
    expect ann.get("{club}/applications").int_at("applications.size") == 0

    expect ann.delete("/me").text_at("error") == "still_a_member"
    expect ann.delete(club).status() == 204
    wait(day)
    expect ann.delete("/me").status() == 403
    expect ann.call("DELETE", "/me", `{"password":"ann password"}`).status() == 204
  })
}

test "officers list, edit and remove systems and duties" with scenarios {
  with_server(() => {
    ann = sign_up("ann")
    club = found_club(ann)
    duty = add_duty(ann, club, each_april)
    listed = ann.get("{club}/duties")
    expect listed.json_at("duties.0.schedule") == each_april
    expect listed.text_at("duties.0.qualified.0") == founder_id(ann, club)

    system_id = listed.text_at("duties.0.system_id")
    system = "{club}/systems/{system_id}"
    expect ann.put(system, `{"name":"Wiki"}`).status() == 200
    expect ann.get("{club}/systems").text_at("systems.0.name") == "Wiki"
    expect ann.put(duty, duty_body(system_id, each_monday)).text_at("schedule.every") == "week"
    expect ann.put(duty, duty_body("nothing", each_monday)).status() == 404
    expect ann.put(duty, duty_body(system_id, each_april.replace(":5", ":366"))).status() == 400

    expect ann.delete(system).text_at("error") == "has_duties"
    expect ann.delete(duty).status() == 204 and ann.delete(system).status() == 204
    expect ann.get("{club}/duties").int_at("duties.size") == 0
  })
}

test "of several duties assigned at once, only as many as the limit are" with scenarios {
  with_server(() => {
    ann = sign_up("ann")
    club = found_club(ann)
    id = founder_id(ann, club)
    expect ann.put("{club}/profile", json.encode(leaving("2027-06-15", duty_limit: 2))).status()
      == 200
    duties = List.filled_by(3, _ => add_duty(ann, club, each_monday))
    statuses = simulate(
      only: [],
      () => tasks.map(duties, duty => ann.put("{duty}/assigned/{id}", "").status()),
    )
    expect statuses.sorted() == [200, 200, 409]
  })
}

test "a member may drop their own duty, but not another's" with scenarios {
  with_server(() => {
    ann = sign_up("ann")
    club = found_club(ann)
    (bo, bo_id) = recruit(ann, club, "bo", leaving("2029-06-15"))
    duty = add_duty(ann, club, each_monday)
    anns = "{duty}/assigned/{founder_id(ann, club)}"
    expect bo.put(anns, "").status() == 403 and ann.put(anns, "").status() == 200
    _ = agree(ann, club, duty, bo_id)
    expect bo.delete(anns).status() == 403
    expect bo.delete("{duty}/assigned/{bo_id}").status() == 204
  })
}

test "a limit can be lowered only once a duty is dropped" with scenarios {
  with_server(() => {
    ann = sign_up("ann")
    club = found_club(ann)
    (_, bo_id) = recruit(ann, club, "bo", leaving("2029-06-15"))
    duty = add_duty(ann, club, each_monday)
    expect ann.put("{duty}/assigned/{bo_id}", "").text_at("error") == "not_capable"

    assignment = "{duty}/assigned/{founder_id(ann, club)}"
    no_duties = json.encode(leaving("2027-06-15", duty_limit: 0))
    expect ann.put(assignment, "").int_at("assigned.size") == 1
    expect ann.put("{club}/profile", no_duties).text_at("error") == "over_limit"
    expect ann.delete(assignment).status() == 204
    expect ann.put("{club}/profile", no_duties).status() == 200
    expect ann.get("{club}/duties").int_at("duties.0.qualified.size") == 1
  })
}

test "an officer agrees a handover, and its successor may call it off" with scenarios {
  with_server(() => {
    ann = sign_up("ann")
    club = found_club(ann)
    (bo, bo_id) = recruit(ann, club, "bo", leaving("2029-06-15"))
    (cy, _) = recruit(ann, club, "cy", leaving("2029-06-15"))
    handover = agree(ann, club, add_duty(ann, club, each_monday), bo_id)
    expect cy.delete(handover).status() == 403
    expect bo.delete(handover).status() == 204
    expect cy.get("{club}/handovers").text_at("handovers.0.status") == "called_off"
  })
}

fn confirm(teacher: TestClient, handover: Str, step: Str, on: Str) -> Reply {
  teacher.post("{handover}/practice", json.object().put("step", step).put("on", on).finish())
}

test "a qualified member who isn't an officer may finish a handover, or undo one by staying"
    with scenarios {
  with_server(() => {
    ann = sign_up("ann")
    club = found_club(ann)
    (_, bo_id) = recruit(ann, club, "bo", leaving("2029-06-15"))
    finished = agree(ann, club, add_duty(ann, club, each_monday), bo_id)
    _ = agree(ann, club, add_duty(ann, club, each_monday), bo_id)
    expect ann.put("{club}/members/{bo_id}/role", `{"role":"officer"}`).status() == 204
    expect ann.put("{club}/members/{founder_id(ann, club)}/role", `{"role":"member"}`).status()
      == 204

    expect confirm(ann, finished, "watch", "2027-02-22").status() == 201
    expect confirm(ann, finished, "perform", "2027-03-08").text_at("error") == "in_the_future"
    expect confirm(ann, finished, "perform", "2027-03-01").text_at("status") == "done"
    expect ann.put("{club}/profile", json.encode(leaving("2029-06-15"))).status() == 200
    expect ann.get("{club}/handovers").text_at("handovers.1.status") == "called_off"
  })
}

test "a beginner can't vouch for practice from before he was qualified" with scenarios {
  with_server(() => {
    ann = sign_up("ann")
    club = found_club(ann)
    (bo, bo_id) = recruit(ann, club, "bo", leaving("2028-06-15"))
    (_, cy_id) = recruit(ann, club, "cy", leaving("2030-06-15"))
    duty = add_duty(ann, club, each_day)
    bos = agree(ann, club, duty, bo_id)
    expect confirm(ann, bos, "watch", "2027-01-05").status() == 201
    expect confirm(ann, bos, "perform", "2027-01-06").status() == 201
    cys = "{duty}/handovers/{cy_id}"
    expect ann.put(cys, json.object().put("replaces", bo_id).finish()).status() == 200

    saved = ann.get("{club}/handovers").body
    for on in ["2026-12-09", "2027-01-06"] {
      refused = confirm(bo, cys, "watch", on)
      expect refused.status() == 403 and refused.text_at("error") == "not_capable"
    }

    expect ann.get("{club}/handovers").body == saved
    expect confirm(ann, cys, "watch", "2026-12-09").status() == 201
    finished = confirm(bo, cys, "perform", "2027-01-07")
    expect finished.status() == 201 and finished.text_at("status") == "done"
  })
}

test "one practice that's confirmed twice at once counts once" with scenarios {
  with_server(() => {
    ann = sign_up("ann")
    club = found_club(ann)
    (bo, bo_id) = recruit(ann, club, "bo", leaving("2029-06-15"))
    handover = agree(ann, club, add_duty(ann, club, each_monday), bo_id)
    statuses = simulate(
      only: [],
      () => tasks.map(
        [ann, ann, bo],
        client => confirm(client, handover, "watch", "2027-03-01").status(),
      ),
    )
    expect statuses.sorted() == [201, 403, 409]
    expect bo.get("{club}/handovers").int_at("handovers.0.practice.size") == 1
  })
}

test "whatever fails, a confirmation is kept whole or not at all, and can be retried"
    with scenarios {
  with_server(() => {
    ann = sign_up("ann")
    club = found_club(ann)
    (_, bo_id) = recruit(ann, club, "bo", leaving("2029-06-15"))
    duty = add_duty(ann, club, each_monday)
    expect ann.put("{duty}/assigned/{founder_id(ann, club)}", "").status() == 200
    handover = agree(ann, club, duty, bo_id)
    expect confirm(ann, handover, "watch", "2027-02-22").status() == 201

    retrying = ann.with_header("idempotency-key", "perform")
    reply = simulate(() => confirm(retrying, handover, "perform", "2027-03-01"))
    saved = ann.get("{club}/duties")
    sizes = (saved.int_at("duties.0.qualified.size"), saved.int_at("duties.0.assigned.size"))
    expect sizes == (2, 1) or (sizes == (1, 2) and reply.end is not :status(201))

    expect confirm(retrying, handover, "perform", "2027-03-01").text_at("status") == "done"
  })
}

test "the forecast moves only when a handover is done" with scenarios {
  with_server(() => {
    ann = sign_up("ann")
    club = found_club(ann)
    (bo, bo_id) = recruit(ann, club, "bo", leaving("2029-06-15"))
    handover = agree(ann, club, add_duty(ann, club, each_monday), bo_id)
    expect confirm(ann, handover, "watch", "2027-02-22").status() == 201
    expect bo.get("{club}/forecast").text_at("systems.0.known_through") == "2027-06-15"

    expect confirm(ann, handover, "perform", "2027-03-01").status() == 201
    done = bo.get("{club}/forecast")
    expect done.text_at("systems.0.known_through") == "2029-06-15"
    expect done.text_at("systems.0.duties.0.capable.1.name") == "bo"

    // One duty that nobody can do is enough to lose the system.
    unknown =
      duty_body(done.text_at("systems.0.id"), each_april).trim_suffix("}") + `,"qualified":[]}`
    expect ann.post("{club}/duties", unknown).status() == 201
    expect bo.get("{club}/forecast").json_at("systems.0.known_through") == "null"
  })
}

test "a system's date is that of its first lost duty, and the soonest system comes first"
    with scenarios {
  with_server(() => {
    ann = sign_up("ann")
    club = found_club(ann)
    (_, bo_id) = recruit(ann, club, "bo", leaving("2029-06-15"))
    (_, cy_id) = recruit(ann, club, "cy", leaving("2028-06-15"))
    (wiki, mail) = (add_system(ann, club), add_system(ann, club))
    _ = add_system(ann, club)
    for (system_id, keeper_id) in [(wiki, bo_id), (mail, bo_id), (mail, cy_id), (mail, bo_id)] {
      details = duty_body(system_id, each_monday).trim_suffix("}")
      expect ann.post("{club}/duties", "{details},\"qualified\":[\"{keeper_id}\"]}").status() == 201
    }

    reply = ann.get("{club}/forecast")
    expect reply.int_at("systems.size") == 2 and reply.text_at("systems.0.id") == mail
    expect reply.text_at("systems.0.known_through") == "2028-06-15"
    expect reply.text_at("systems.1.known_through") == "2029-06-15"
  })
}

test "a club follows its plan, and the flag goes once the practice is confirmed" with scenarios {
  with_server(() => {
    ann = sign_up("ann")
    club = found_club(ann)
    bo = Profile { ..leaving("2029-06-15"), exams: [period("2027-03-16", "2027-06-30")] }
    (_, bo_id) = recruit(ann, club, "bo", bo)
    duty = add_duty(ann, club, each_monday)
    _ = add_duty(ann, club, each_april)

    proposed = ann.get("{club}/plan")
    expect proposed.text_at("handovers.0.standing") == "proposed"
    expect proposed.text_at("handovers.0.successor.id") == bo_id
    expect proposed.text_at("flags.0.risk") == "about_to_be_lost"
    expect proposed.text_at("flags.0.unfilled.0.reason") == "too_few_chances"
    expect proposed.text_at("flags.1.risk") == "awaiting_practice"
    expect ann.get("{club}/plan?days=1").int_at("flags.size") == 1
    expect ann.get("{club}/plan?days=-1").status() == 400

    handover = agree(ann, club, duty, bo_id)
    for (step, on) in [("watch", "2027-03-08"), ("perform", "2027-03-15")] {
      next = ann.get("{club}/plan")
      expect next.text_at("handovers.0.standing") == "agreed"
      expect next.text_at("handovers.0.sessions.0.on") == on
      wait(7 * day)
      expect confirm(ann, handover, step, on).status() == 201
    }

    done = ann.get("{club}/plan")
    expect done.int_at("handovers.size") == 0 and done.int_at("flags.size") == 1
  })
}

test "the plan and the forecast put each person and date in its own field" with scenarios {
  with_server(() => {
    ann = sign_up("ann")
    club = found_club(ann)
    (_, bo_id) = recruit(ann, club, "bo", leaving("2030-06-15"))
    (_, cy_id) = recruit(ann, club, "cy", leaving("2029-06-15"))
    details = duty_body(add_system(ann, club), each_april).trim_suffix("}")
    qualified = json.encode([founder_id(ann, club), cy_id])
    expect ann.post("{club}/duties", "{details},\"people_needed\":2,\"qualified\":{qualified}}")
        .status()
      == 201

    plan = ann.get("{club}/plan")
    for (field, expected) in [
      ("until", "2028-02-29"),
      ("handovers.0.duty.system", "ann mail"),
      ("handovers.0.replaces.name", "ann"),
      ("handovers.0.timing", "late"),
      ("handovers.0.sessions.1.step", "perform"),
      ("handovers.0.sessions.1.on", "2028-04-10"),
      ("handovers.0.sessions.1.teacher.name", "cy"),
      ("flags.0.risk", "short"),
      ("flags.0.covered_through", "2027-06-15"),
      ("flags.0.known_through", "2029-06-15"),
      ("flags.0.known_through_if_planned", "2030-06-15"),
    ] {
      expect plan.text_at(field) == expected
    }

    expect plan.text_at("handovers.0.successor.id") == bo_id
    expect ann.get("{club}/forecast").text_at("systems.0.duties.0.covered_through") == "2027-06-15"
  })
}

test "the plan names an agreed successor as a leaver, and then as the next one's teacher"
    with scenarios {
  with_server(() => {
    ann = sign_up("ann")
    club = found_club(ann)
    (_, bo_id) = recruit(ann, club, "bo", leaving("2028-06-15"))
    duty = add_duty(ann, club, each_april)
    expect confirm(ann, agree(ann, club, duty, bo_id), "watch", "2026-04-10").status() == 201
    alone = ann.get("{club}/plan")
    expect alone.text_at("flags.0.risk") == "about_to_be_lost"
    expect alone.text_at("flags.0.unfilled.0.leaver.name") == "bo"

    (_, cy_id) = recruit(ann, club, "cy", leaving("2030-06-15"))
    proposed = ann.get("{club}/plan")
    expect proposed.text_at("handovers.0.successor.name") == "cy"
    expect proposed.text_at("handovers.0.replaces.name") == "ann"
    expect proposed.text_at("handovers.0.sessions.1.teacher.name") == "bo"
    expect proposed.text_at("flags.0.risk") == "awaiting_practice"

    _ = agree(ann, club, duty, cy_id)
    expect ann.get("{club}/plan").body == proposed.body.replace("proposed", "agreed")
    expect ann.get("{club}/forecast").text_at("systems.0.known_through") == "2027-06-15"
  })
}

// two_worlds would try so many mixes of this route's four inputs that it passed a million requests,
// and the simulator's limits. So `try_officers_writes` sends it instead, in both worlds.
const taking_back = "DELETE /clubs/:club_id/duties/:duty_id/handovers/:successor_id/practice/:on"

// These two try each id in the scene in every input of every route, so their scenes are kept small.
test "an applicant can't tell what a club's members have stated" with scenarios {
  set_time_limit(5m)
  two_worlds.run(
    with_server,
    worlds => {
      (ann, cy) = (sign_up("ann"), sign_up("cy"))
      club = found_club(ann)
      _ = apply(cy, club, leaving("2029-06-15"))
      secret = json.encode(Profile { ..leaving("2027-05-01"), skills: ["lockpicking"] })
      _ = worlds.secretly(owner: ann, outsiders: [cy], () => ann.put("{club}/profile", secret))
      try_officers_writes(cy, club, founder_id(ann, club), 404)
    },
    except: [taking_back],
  )
}

test "a member who isn't an officer can't tell that someone has applied" with scenarios {
  set_time_limit(5m)
  two_worlds.run(
    with_server,
    worlds => {
      (ann, cy) = (sign_up("ann"), sign_up("cy"))
      club = found_club(ann)
      (bo, _) = recruit(ann, club, "bo", leaving("2029-06-15"))
      secret = json.encode(leaving("2030-06-15"))
      applied =
        worlds.secretly(owner: ann, outsiders: [bo], () => cy.put("{club}/application", secret))
      try_officers_writes(bo, club, applied.text_at("id"), 403)
    },
    except: [taking_back],
  )
}

// two_worlds can't make these requests up.
fn try_officers_writes(client: TestClient, club: Str, id: Str, status: Int) {
  body = duty_body(id, each_monday)
  expect client.post("{club}/duties", body.trim_suffix("}") + ",\"qualified\":[\"{id}\"]}").status()
    == status
  expect client.put("{club}/duties/{id}", body).status() == status
  expect client.delete("{club}/members/{id}").status() == status
  expect client.delete("{club}/duties/{id}/handovers/{id}/practice/2027-02-22").status() == status
}

// The next two tests find each route by themselves, and start from this club.
fn set_up_customer(name: Str) -> Customer {
  officer = sign_up(name)
  club = found_club(officer)
  expect officer.put("{club}/profile", json.encode(leaving("2027-06-16"))).status() == 200

  (member, member_id) = recruit(officer, club, "{name}-member", leaving("2029-06-15"))
  expect officer.put("{club}/members/{member_id}/role", `{"role":"member"}`).status() == 204

  (spare, spare_id) = recruit(officer, club, "{name}-spare", leaving("2029-06-15"))
  expect officer.put("{club}/members/{spare_id}/role", `{"role":"officer"}`).status() == 204
  expect sign_up("{name}-visitor").delete("/me").status() == 204
  _ = apply(sign_up("{name}-applicant"), club, leaving("2029-06-15"))

  duty = add_duty(officer, club, each_monday)
  expect officer.put("{duty}/assigned/{founder_id(officer, club)}", "").status() == 200
  handover = agree(officer, club, duty, member_id)
  expect confirm(officer, handover, "watch", "2027-02-22").status() == 201
  expect confirm(officer, handover, "perform", "2027-03-01").status() == 201
  expect officer.delete("{handover}/practice/2027-03-01").status() == 200
  expect officer.post("{club}/bookings", `{"finish_by":"2027-04-30"}`).int_at("booked.size") == 1
  session = json.object().put("on", "2027-03-08").put("teacher", founder_id(officer, club)).finish()
  expect officer.put("{handover}/booking", "\{\"sessions\":[{session}]}").status() == 200
  _ = add_system(officer, club)

  Customer {
    people: [officer, member],
    leavers: [(spare, officer.new_request("DELETE", "{club}/members/{spare_id}", ""))],
    refused: [
      (member, "GET POST DELETE /clubs/:club_id/applications/*"),
      (member, "POST PUT DELETE /clubs/:club_id/systems/*"),
      (member, "POST PUT DELETE /clubs/:club_id/duties/*"),
    ],
  }
}

test "each route keeps clubs apart" with scenarios {
  set_time_limit(5m)

  // Applying is open to any outsider and to no member, so scenes above test it instead.
  access_test.run(with_server, set_up_customer, [:untested("PUT /clubs/:club_id/application")])
}

test "no sequence of requests breaks a rule" (seed: request_search.Seed) with scenarios {
  set_time_limit(5m)
  request_search.run(with_server, seed, set_up_customer)
}
