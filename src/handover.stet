// One successor's learning of one duty.
import server/store
import ./duty { RequiredPractice }
import ./member { MemberId }

pub type Status = open | called_off

pub type Handover {
  // This is none if the successor fills a place that's already empty.
  pub replaces: MemberId?,
  // What the duty required when this was first agreed, so that editing the duty can't complete it.
  pub readonly required: RequiredPractice,
  pub is_called_off: Bool = false,
}

pub Handover is store.Row

pub fn Handover.new(required: RequiredPractice) -> Handover {
  Handover { replaces: none, required }
}

pub fn Handover.status(self) -> Status {
  if @is_called_off { :called_off } else { :open }
}

pub fn Handover.is_open(self) -> Bool { @status() is :open }
