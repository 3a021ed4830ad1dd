// What a member says about themselves.
import error
import json { Json }
import time { Date }
import unicode

pub type Skill = Text
  where 1 <= it.char_count() <= 40 and not it.is_blank(), "must have 1 to 40 characters"

pub type Skills = List<Skill> where it.size <= 30, "can't have more than 30 skills"

// Both days are included.
pub data Period { from: Date, through: Date } where from <= through, "can't end before it starts"
pub type Exams = List<Period> where it.size <= 50, "can't have more than 50 periods"

pub type DutyLimit = Int where 0 <= it <= 1_000

// `leaves_on` is the last day that the member is here.
pub data Profile { leaves_on: Date, duty_limit: DutyLimit, skills: Skills = [], exams: Exams = [] }
pub Profile is Json

// Planning looks at each day until people leave, so a stay has to be of a student's length.
const longest_stay_in_days = 3_653

pub fn Profile.check_stay(self, today: Date) {
  if time.days_between(today, @leaves_on) > longest_stay_in_days {
    fail error.bad_request("leaves_on must be within ten years", code: "stay_too_long")
  }
}

pub fn Profile.is_here(self, day: Date) -> Bool { day <= @leaves_on }

pub fn Profile.is_free(self, day: Date) -> Bool {
  claim result
    == (day <= @leaves_on and every exam in @exams { day < exam.from or exam.through < day })

  @is_here(day) and not @exams.any(exam => exam.from <= day <= exam.through)
}

pub fn Profile.outstays(self, other: Profile) -> Bool { @leaves_on > other.leaves_on }

// People type their skills, so "Linux" and "linux " are the same one.
pub fn skill_keys(skills: [Skill]) -> Set<Text> {
  Set.of(skills.map(skill => unicode.name_key(skill)))
}

pub fn Profile.has_skills(self, needed: [Skill]) -> Bool {
  claim result == every wanted in needed {
    any skill in @skills { unicode.name_key(skill) == unicode.name_key(wanted) }
  }

  skill_keys(@skills).has_all(skill_keys(needed))
}
