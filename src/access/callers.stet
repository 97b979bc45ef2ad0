// The kinds of caller. A handler's first parameter is one of these, and the handler runs only after
// that type's `admit` has let the request in.
part of access

// Someone whose role is at least `least`. It's private, since a `least` of 0 would admit guardians.
check HasRole<least> { caller: SignedIn }

pub HasRole<least> is verbs.Caller<Bearer> {
  checks = ["live_token"]
  role = least

  fn admit(take by: SignedIn, _given: (), edit tx: Tx) -> HasRole<least> {
    check_token(edit tx, by)
    HasRole { caller: by }
  }
}

pub type Admin = HasRole<3>

// A leader or an administrator.
pub type Leader = HasRole<2>

// Anyone who works at the school.
pub type Staff = HasRole<1>

expect Int(Role.admin) == 3 and Int(Role.leader) == 2 and Int(Role.staff) == 1

fn is_admin(caller: SignedIn) -> Bool { caller.role == Int(Role.admin) }

fn account_id(caller: SignedIn) -> AccountId { caller.id.id }

pub fn leader_id(leader: Leader) -> AccountId { account_id(leader.caller) }

// The trip in the path, whose leader or an administrator is calling. Other leaders get 404.
pub check OwnTrip { pub readonly id: TripId }

data TripPath { trip_id: TripId }

pub OwnTrip is verbs.Caller<Bearer> {
  checks = ["live_token", "leads_trip"]
  role = Int(Role.leader)

  fn admit(take by: SignedIn, given: TripPath, edit tx: Tx) -> OwnTrip {
    check_token(edit tx, by)
    find_trip(edit tx, by, given.trip_id)
  }
}

fn find_trip(edit tx: Tx, caller: SignedIn, id: TripId) -> OwnTrip {
  OwnTrip {
    id: error.found(tx.one<TripId>("select id from {trips_open_to(caller)} where id = {id}")),
  }
}

// No other role counts as a guardian, however high its rank.
pub check Guardian { pub readonly id: AccountId }

pub Guardian is verbs.Caller<Bearer> {
  checks = ["live_token", "guardian"]

  fn admit(take by: SignedIn, _given: (), edit tx: Tx) -> Guardian {
    check_token(edit tx, by)
    Guardian.of(by)
  }
}

fn Guardian.of(caller: SignedIn) -> Guardian {
  claim succeeds == (caller.role == Int(Role.guardian))
  claim if succeeds { result.id == caller.id.id }

  if caller.role != Int(Role.guardian) { fail error.forbidden() }
  Guardian { id: account_id(caller) }
}

// The pupil in the path, whose guardian is calling. Another family's child gets 404, just as one
// who doesn't exist does.
pub check OwnChild { pub readonly id: PupilId, pub readonly guardian_id: AccountId }

data ChildPath { pupil_id: PupilId }

pub OwnChild is verbs.Caller<Bearer> {
  checks = ["live_token", "guardian", "own_child"]

  fn admit(take by: SignedIn, given: ChildPath, edit tx: Tx) -> OwnChild {
    check_token(edit tx, by)
    guardian = Guardian.of(by)
    links = guardianships_of(edit tx, guardian, given.pupil_id)
    OwnChild.of(guardian, given.pupil_id, links)
  }
}

pub data Guardianship { pupil_id: PupilId, guardian_id: AccountId }
Guardianship is Row

fn guardianships_of(edit tx: Tx, guardian: Guardian, pupil_id: PupilId) -> List<Guardianship> {
  tx.all<Guardianship>("""
    select pupil_id, guardian_id from {Guardianships.rows()}
    where pupil_id = {pupil_id} and guardian_id = {guardian.id}
    """)
}

fn OwnChild.of(guardian: Guardian, id: PupilId, links: [Guardianship]) -> OwnChild {
  claim succeeds == any link in links { link.pupil_id == id and link.guardian_id == guardian.id }
  claim if succeeds { result.id == id and result.guardian_id == guardian.id }

  if not links.has(Guardianship { pupil_id: id, guardian_id: guardian.id }) {
    fail error.not_found()
  }

  OwnChild { id, guardian_id: guardian.id }
}

type Outcome = admitted(OwnChild) | refused(error.Error)

fn outcome_of(guardian: Guardian, id: PupilId, links: [Guardianship]) -> Outcome {
  :admitted(OwnChild.of(guardian, id, links) catch refusal { return :refused(refusal) })
}

// Whether a guardian is let in, and the words of a refusal, don't depend on anyone else's children.
pub fn hides_other_families(
  guardian: Guardian,
  id: PupilId,
  links: [Guardianship],
) -> ProofOnly<Bool> fails nothing {
  claim result

  own = links.filter(link => link.guardian_id == guardian.id)
  (with_others, alone) = (outcome_of(guardian, id, links), outcome_of(guardian, id, own))
  proof_only(identical(with_others, alone))
}

// The caller is a guardian, and the database has given a row that links them to this child.
pub spec fn is_admitted(child: OwnChild) -> Bool {
  (any Guardian.of(_) returned caller { caller.id == child.guardian_id })
    and (any guardianships_of(_, _, _) returned links {
      any link in links {
        link.pupil_id == child.id and link.guardian_id == child.guardian_id
      }
    })
}
