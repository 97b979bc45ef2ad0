// A trip's plan, as plain values.
import json { Json }
import sql { Row }
import ./fields { Kind, Name, Ratio }
import ./ids { AccountId, PupilId, SlotId, SubgroupId }

pub data Subgroup { id: SubgroupId, name: Text }
pub Subgroup is Json, Row

// A pupil who is on the trip. `day_version` goes up each time that their day changes.
pub data Participant { pupil_id: PupilId, name: Text, subgroup_id: SubgroupId, day_version: Int }
pub Participant is Json, Row

// What is done, where and when. It includes its start, and not its end.
pub data Activity { starts_at: Moment, ends_at: Moment, kind: Kind, title: Name, place: Name }
  where ends_after_start(starts_at, ends_at)

pub Activity is Json, Row

pub fn ends_after_start(starts_at: Moment, ends_at: Moment) -> Bool { starts_at < ends_at }

// Those that share a slot.
pub type SubgroupIds = List<SubgroupId> where not it.is_empty()

pub data Slot {
  id: SlotId,
  subgroup_ids: SubgroupIds,  // in ascending order
  activity: Activity,
  pupils_per_adult: Ratio,
  adult_ids: Set<AccountId>,
}

pub Slot is Json, Row

// A reply gives this as the slot's `subgroup_id`.
pub fn Slot.lowest_subgroup_id(self) -> SubgroupId {
  @subgroup_ids.min_by(id => Int(id)) else panic("a slot has a subgroup")
}

// The slots are in order of their start.
pub data Plan { subgroups: List<Subgroup>, pupils: List<Participant>, slots: List<Slot> }
