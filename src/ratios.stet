// The kinds of activity, and how many pupils one adult may supervise in each.
import json { Json }
import sql { Row }
import server/db { Page, Tx }
import server/http
import server/verbs { Verbs }
import ./access { Admin, Leader }
import ./fields { Kind, Paging, Ratio }

pub fn add_routes(edit router: http.Router<access.Bearer>) {
  router.change("PUT /activity-kinds/:kind", set_ratio)
  router.read("GET /activity-kinds", list_kinds)
}

data NewRatio is Json { pupils_per_adult: Ratio }

// Adds the kind if it's new. The ratio applies at once to every trip, approved or not.
fn set_ratio(admin: Admin, edit tx: Tx, kind: Kind, new: NewRatio) {
  tx.execute("""
    insert into {access.kinds_to_edit(admin)} (kind, pupils_per_adult)
    values ({kind}, {new.pupils_per_adult})
    on conflict (kind) do update set pupils_per_adult = excluded.pupils_per_adult
    """)
}

data ActivityKind is Json, Row { kind: Text, pupils_per_adult: Ratio }

fn list_kinds(leader: Leader, paging: Paging) -> Page<ActivityKind> {
  db.page<ActivityKind>(access.kinds(leader), "kind", paging.page())
}
