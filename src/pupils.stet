// The district's register. A pupil keeps one entry through transfers, so that their scores meet.
import json { Json }
import sql { Row }
import server/db { Page, Tx }
import server/http { Created }
import server/verbs { Verbs }
import ./access { Clerk, User }
import ./api { Added, Name, Only, Paging }

pub fn add_routes(edit router: http.Router<Text>) {
  router.change("POST /pupils", add_pupil)
  router.change("PUT /pupils/:id", correct_pupil)
  router.query("GET /pupils", list_pupils)
}

// The district's own number for a pupil. Refusing spaces and small letters catches some second
// entries, but numbers are compared as text, so `3-0` and `03-0` are two pupils.
type Number = Text
  where 1 <= it.size <= 40 and it.bytes.all(byte => byte is '0'..='9' | 'A'..='Z' | '-'),
    "must be 1 to 40 digits, capitals or hyphens"

data Details is Json { number: Number, name: Name }

fn add_pupil(clerk: Clerk, edit tx: Tx, new: Details) -> Created<Added> {
  pupils = access.own_pupils(clerk)
  api.add(
    edit tx,
    "insert into {pupils} (number, name) values ({new.number}, {new.name}) returning id",
  )
}

fn correct_pupil(clerk: Clerk, edit tx: Tx, id: Int, new: Details) {
  pupils = access.own_pupils(clerk)
  tx.must_change("update {pupils} set number = {new.number}, name = {new.name} where id = {id}")
}

data Filter is http.Query { number: Number? }
data ListedPupil is Json, Row { id: Int, number: Text, name: Text }

fn list_pupils(
  user: User,
  edit tx: Tx,
  _only: Only<Filter, Paging>,
  filter: Filter,
  paging: Paging,
) -> Page<ListedPupil> {
  var rows = access.visible_pupils(user)
  if filter.number is some(number) { rows = rows.where("number = {number}") }
  tx.page<ListedPupil>(rows, "id", paging.page())
}
