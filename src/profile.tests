import ./helpers { date, leaving, period }

test "a member is free through their last day, except in exams" {
  ann = Profile { ..leaving("2027-06-15"), exams: [period("2027-05-10", "2027-05-20")] }
  expect ann.is_free(date(each("2027-05-09", "2027-05-21", "2027-06-15")))
  expect not ann.is_free(date(each("2027-05-10", "2027-05-20", "2027-06-16")))
}

test "leaving on the same day isn't staying longer" {
  expect leaving("2027-06-16").outstays(leaving("2027-06-15"))
  expect not leaving(each("2027-06-15", "2027-06-14")).outstays(leaving("2027-06-15"))
}

test "skills match whatever their case, and all of them are needed" {
  ann = Profile { ..leaving("2027-06-15"), skills: ["Linux ", "dns"] }
  expect ann.has_skills([]) and ann.has_skills(["DNS", "linux"])
  expect not ann.has_skills(["linux", "sql"])
}

test "a leaving date may be past, but not over ten years away" {
  leaving(each("2020-01-01", "2037-03-01")).check_stay(date("2027-03-01"))
  expect leaving("2037-03-02").check_stay(date("2027-03-01")) fails error.Error { status: 400, .. }
}
