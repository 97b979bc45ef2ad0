// A trip's plan, as plain values.
import json { Json }
import sql { Row }
import ./ids { PupilId, SubgroupId }

pub data Subgroup { id: SubgroupId, name: Text }
pub Subgroup is Json, Row

// A pupil who is on the trip.
pub data Participant { pupil_id: PupilId, name: Text, subgroup_id: SubgroupId }
pub Participant is Json, Row

pub data Plan { subgroups: List<Subgroup>, pupils: List<Participant> }
pub Plan is Json
