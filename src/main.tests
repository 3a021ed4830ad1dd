// These tests run the real server on a simulated network, disk and clock. Each begins on Monday
// 2027-03-01.
import json
import server/access_test { Customer }
import server/request_search
import server/scenarios { TestClient, anonymous, as_user, kill, start }
import ./helpers { leaving }

fn with_server(scenario: fn()) { scenarios.run(main, scenario) }

fn sign_up(name: Str) -> TestClient {
  as_user(name).with_login(anonymous().post("/join", "name={name}&password={name}+password", :form))
}

// Returns the new club's path. Its founder leaves on 2027-06-15.
fn found_club(founder: TestClient) -> Text {
  body = json.object().put("name", "{founder.name} club").put("profile", leaving("2027-06-15"))
  "/clubs/{founder.post("/clubs", body.finish()).text_at("id")}"
}

test "a club survives a crash, and only its members see it" with scenarios {
  with_server(() => {
    ann = sign_up("ann")
    club = found_club(ann)
    kill()
    start([])
    expect ann.get(club).text_at("members.0.role") == "officer"
    expect sign_up("bo").get(club).status() == 404
    expect anonymous().get(club).status() == 401
  })
}

test "a member states their skills, exams, limit and leaving date" with scenarios {
  with_server(() => {
    ann = sign_up("ann")
    club = found_club(ann)
    profile = `{"leaves_on":"2028-06-15","duty_limit":2,"skills":["dns"],`
      + `"exams":[{"from":"2027-05-01","through":"2027-05-09"}]}`
    expect ann.put("{club}/profile", profile).status() == 200

    for (good, bad) in [("2028", "2099"), ("05-09", "04-30"), ("06-15", "02-30"), (":2,", ":-1,")] {
      expect ann.put("{club}/profile", profile.replace(good, bad)).status() == 400
    }

    expect ann.get(club).json_at("members.0.profile") == profile
  })
}

// The next two tests find each route by themselves, and start from this club.
fn set_up_customer(name: Str) -> Customer {
  officer = sign_up(name)
  club = found_club(officer)
  expect officer.put("{club}/profile", json.encode(leaving("2027-06-16"))).status() == 200
  Customer { people: [officer] }
}

test "each route keeps clubs apart" with scenarios {
  set_time_limit(5m)
  access_test.run(with_server, set_up_customer)
}

test "no sequence of requests breaks a rule" (seed: request_search.Seed) with scenarios {
  request_search.run(with_server, seed, set_up_customer)
}
