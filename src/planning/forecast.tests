import /src/duty { Duty }
import /src/helpers { date, leaving, new_club, weekly_duty }

fn cover_on(today: Str, people_needed: Headcount) -> Cover {
  var club = new_club([
    ("ann", leaving("2028-06-15")),
    ("bo", leaving("2027-06-15")),
    ("cy", leaving("2027-06-15")),
    ("di", leaving("2030-06-15")),
  ])
  club.add_duty("backup", Duty { ..weekly_duty(), people_needed }, ["ann", "bo", "cy"])
  club.agree_handover("backup", "di", "ann", date("2027-03-01"))
  cover(club, "backup", date(today))
}

test "a duty goes short before it's lost, and an open handover delays neither" {
  expect cover_on(each("2027-03-01", "2027-06-15"), each(2, 3))
    == Cover { covered_through: date("2027-06-15"), known_through: date("2028-06-15") }
}

test "what has already ended has no last day" {
  expect cover_on("2027-03-01", 4).covered_through is none
  expect cover_on("2027-06-16", 2)
    == Cover { covered_through: none, known_through: date("2028-06-15") }
  expect cover_on("2028-06-16", 1) == Cover { covered_through: none, known_through: none }
}
