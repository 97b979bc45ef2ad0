// A second lock on what a guardian is shown. The queries in access.stet should find only their
// family's rows, but no proof can see what a query does. So each row also says whose it is, and is
// checked here.
import error
import sql { Row }
import server/db { Page }

// A row, and the id of the person whose it is. Only this module can get at the row.
pub type Whose<Id, T> { pub readonly whose: Id, value: T }
pub Whose<Id: Row, T: Row> is Row

// Returns the rows, unless any is someone else's. That would be a bug in a query, so it's a 500.
pub fn unlock<Id: Plain + Equal, T: Copy + Owned>(owner: Id, rows: [Whose<Id, T>]) -> List<T> {
  claim succeeds == every row in rows { row.whose == owner }
  claim if succeeds { identical(result, rows.map(row => row.value)) }

  if rows.any(row => row.whose != owner) { fail error.other("a query found another family's row") }
  rows.map(row => row.value)
}

pub fn unlock_page<Id: Plain + Equal, T: Copy + Owned>(
  owner: Id,
  page: Page<Whose<Id, T>>,
) -> Page<T> {
  Page { items: unlock(owner, page.items), next: page.next }
}

test "one row of someone else's is enough to refuse them all" {
  (own, other) = (Whose { whose: 1, value: 10 }, Whose { whose: 2, value: 20 })
  expect unlock(1, [own, own]) == [10, 10]
  expect unlock(1, [own, other]) fails error.Error { status: 500, .. }
}
