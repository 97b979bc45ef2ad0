// The tables. Their lines are private, so other modules get rows only from access.stet's functions.
part of access

pub type Accounts {}

Accounts is tables.Shared {
  name = "account"
  fixed = ["role"]
}

pub type Pupils {}
Pupils is tables.Shared { name = "pupil" }

pub type Guardianships {}
Guardianships is tables.Shared { name = "guardianship" }

pub type Kinds {}
Kinds is tables.Shared { name = "activity_kind" }

pub type Trips {}

Trips is tables.Shared {
  name = "trip"
  fixed = ["title", "leader_id"]
}

pub type Subgroups {}

Subgroups is tables.Shared {
  name = "subgroup"
  fixed = ["trip_id"]
}

pub type Participants {}

Participants is tables.Shared {
  name = "participant"
  fixed = ["trip_id", "pupil_id"]
}

pub type Slots {}

Slots is tables.Shared {
  name = "slot"
  fixed = ["trip_id"]
}

// Which subgroups are in each slot.
pub type Attendances {}

Attendances is tables.Shared {
  name = "attendance"
  fixed = ["trip_id", "slot_id", "subgroup_id"]
}

pub type Answers {}
Answers is tables.Shared { name = "answer" }

pub type Duties {}
Duties is tables.Shared { name = "duty" }

// Rows that a caller may read and write.
pub type Editable<T> = sql.Writable<T, sql.Everyone>
