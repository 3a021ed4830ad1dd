import ./helpers { book, date, in_exams, leaving, new_club, weekly_duty }

test "each kind of record adds its allowance, and its text twice" {
  today = date("2027-03-01")
  bo = Profile { ..in_exams("2029-06-15", "2027-05-01", "2027-05-09"), skills: ["dns"] }
  var club = new_club([("ann", leaving("2027-06-15")), ("bo", bo)])
  club.add_duty("backup", Duty { ..weekly_duty(), name: "Dump", notes: "\n", skills: ["dns"] }, [
    "ann",
  ])
  club.agree_handover("backup", "bo", "ann", today)
  watch = Practice { step: :watch, on: today, confirmed_by: "ann" }
  club.confirm_practice("backup", "bo", watch, today)
  book(edit club, "backup", "bo", [("2027-03-08", "ann")], today)

  text = "Hackers" + "Mail" + "Dump\n" + "dns," + "ann" + "bo" + "dns,"
  items = 3          // Bo's exams, Ann's knowing the duty and his being assigned it.
  small_records = 4  // The club, its system, the watch and the booked session.
  large_records = 5  // The members, the duty, the handover and its booking.
  expect estimate(club) == 2 * text.size + 50 * items + 100 * small_records + 200 * large_records
}
