// Each kind of row has its own type of id, so that two can't be swapped by mistake.
import json { Json }
import sql { Row }

pub type AccountId = distinct Int
pub AccountId is Json, Row

pub type PupilId = distinct Int
pub PupilId is Json, Row

pub type TripId = distinct Int
pub TripId is Json, Row

pub type SubgroupId = distinct Int
pub SubgroupId is Json, Row

pub type SlotId = distinct Int
pub SlotId is Json, Row
