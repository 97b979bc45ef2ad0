// The school's pupils, and who their guardians are.
import error
import json { Json }
import sql { Row }
import server/db { Page, Tx }
import server/http { Created }
import server/row
import server/verbs { Verbs }
import ./access { Admin, Leader, Role }
import ./fields { Added, Name, Paging }
import ./ids { AccountId, PupilId }

pub fn add_routes(edit router: http.Router<access.Bearer>) {
  router.change("POST /pupils", add_pupil)
  router.read("GET /pupils", list_pupils)
  router.change("PUT /pupils/:pupil_id/guardians/:guardian_id", link_guardian)
  router.change("DELETE /pupils/:pupil_id/guardians/:guardian_id", unlink_guardian)
}

data NewPupil is Json { name: Name }

fn add_pupil(admin: Admin, edit tx: Tx, new: NewPupil) -> Created<Added<PupilId>> {
  id = row.required(
    tx.execute_one<PupilId>(
      "insert into {access.pupils_to_edit(admin)} (name) values ({new.name}) returning id"
    )
  )
  Created(Added { id })
}

data Pupil is Json, Row { id: PupilId, name: Text, guardian_ids: List<AccountId> }

fn list_pupils(leader: Leader, paging: Paging) -> Page<Pupil> {
  rows: sql.Rows<Pupil> = """
    select id, name, array(
      select guardian_id from {access.guardianships(leader)}
      where guardianship.pupil_id = pupil.id order by guardian_id) as guardian_ids
    from {access.pupils(leader)}
    """
  db.page<Pupil>(rows, "id", paging.page())
}

fn link_guardian(admin: Admin, edit tx: Tx, pupil_id: PupilId, guardian_id: AccountId) {
  _ = error.found(
    tx.one<PupilId>("select id from {access.pupils_to_edit(admin)} where id = {pupil_id}")
  )
  role = error.found(
    tx.one<Role>("select role from {access.accounts_to_edit(admin)} where id = {guardian_id}")
  )
  if role != :guardian {
    fail error.conflict("That isn't a guardian's account.", code: "not_a_guardian")
  }

  tx.execute("""
    insert into {access.guardianships_to_edit(admin)} (pupil_id, guardian_id)
    values ({pupil_id}, {guardian_id}) on conflict (pupil_id, guardian_id) do nothing
    """)
}

// This sets the guardian's refusals aside, which mustn't bring an earlier approval back.
fn unlink_guardian(admin: Admin, edit tx: Tx, pupil_id: PupilId, guardian_id: AccountId) {
  refused = access.refused_trips(admin, pupil_id, guardian_id)
  tx.execute("update {refused} set approved_revision = null")
  tx.must_change("""
    delete from {access.guardianships_to_edit(admin)}
    where pupil_id = {pupil_id} and guardian_id = {guardian_id}
    """)
}
