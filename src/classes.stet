// A school's classes, which its clerks add.
import json { Json }
import sql { Row }
import server/db { Page, Tx }
import server/http { Created, SignedIn }
import server/verbs { Verbs }
import ./access { Clerk }
import ./api { Added, NameOnly, Only, Paging }

pub fn add_routes(edit router: http.Router<Text>) {
  router.change("POST /classes", add_class)
  router.change("PUT /classes/:id", rename_class)
  router.read("GET /classes", list_classes)
}

fn add_class(clerk: Clerk, edit tx: Tx, new: NameOnly) -> Created<Added> {
  api.add(edit tx, """
    insert into {access.own_classes(clerk)} (school_id, name)
    values ({clerk.school_id}, {new.name}) returning id
    """)
}

fn rename_class(clerk: Clerk, edit tx: Tx, id: Int, new: NameOnly) {
  tx.must_change("update {access.own_classes(clerk)} set name = {new.name} where id = {id}")
}

data Filter is http.Query { school_id: Int? }
data ListedClass is Json, Row { id: Int, school_id: Int, name: Text }

fn list_classes(
  _: SignedIn<Text>,
  _only: Only<Filter, Paging>,
  filter: Filter,
  paging: Paging,
) -> Page<ListedClass> {
  var rows = access.classes()
  if filter.school_id is some(id) { rows = rows.where("school_id = {id}") }
  db.page<ListedClass>(rows, "id", paging.page())
}
