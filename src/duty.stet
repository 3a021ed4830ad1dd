// The club's systems and their duties, as officers describe them.
import json { Json }
import ./profile { Skills }
import ./schedule { Schedule }

pub type Name = Text
  where 1 <= it.char_count() <= 80 and not it.is_blank(), "must have 1 to 80 characters"

pub type Notes = Text where it.char_count() <= 1_000, "can't have more than 1,000 characters"

pub type SystemId = Text
pub type DutyId = Text

pub data System { name: Name, notes: Notes = "" }
pub System is Json

pub type Times = Int where 1 <= it <= 5

// How often a successor has to watch a duty, and then how often they have to perform it.
pub data RequiredPractice { watches: Times = 1, performs: Times = 1 }

pub fn RequiredPractice.total(self) -> Int { @watches + @performs }

pub type Headcount = Int where 1 <= it <= 5

pub data Duty {
  system_id: SystemId,
  name: Name,
  schedule: Schedule,
  notes: Notes = "",
  skills: Skills = [],           // A successor needs all of these.
  people_needed: Headcount = 1,  // With fewer capable people than this, the duty is short.
  practice: RequiredPractice = RequiredPractice {},
}

pub Duty is Json
