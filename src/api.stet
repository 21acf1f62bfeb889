// What the routes' requests and replies have in common.
import error
import format
import json { Json }
import sql { Row }
import url
import server/db { Tx }
import server/http { Created }
import server/owned
import server/row
import ./access { Editable }
import ./calendar { Days }

pub type Name = Text
  where not it.is_blank() and it.char_count() <= 200, "must have 1 to 200 characters"

pub data NameOnly is Json { name: Name }

// Reads a list's `after` and `limit` from the query string.
pub type Paging = owned.Wanted<200>

// The library ignores a query parameter that no input reads. This input refuses one that isn't a
// field of A, B or C. Put it before those, so that a misspelt name is reported, and not the one
// that's then missing.
pub type Only<A, B = NoFields, C = NoFields> {}
pub data NoFields is http.Query {}

const names_in<T: http.Query>: List<Text> =
  format.names_of<T, http.InQuery>().map(name => copy name)

pub Only<A: http.Query, B: http.Query, C: http.Query> is http.Input {
  source = :request
  fn read(request: http.Request, _name: Str) -> Only<A, B, C> {
    check_query(request, names_in<A> + names_in<B> + names_in<C>)
    Only {}
  }
}

pub fn check_query(request: http.Request, taken: [Text]) {
  (_, query) = request.target().cut('?')
  for param in url.parse_query(query else return) {
    if not taken.has(param.name) {
      fail error.with_field(error.bad_request("isn't a parameter of this route"), param.name)
    }
  }
}

pub data Added is Json, Row { id: Int }

// Runs an insert that ends with `returning id`, and replies with that id.
pub fn add(edit tx: Tx, insert: sql.Statement<sql.Returning<Added>>) -> Created<Added> {
  Created(row.required(tx.execute_one<Added>(insert)))
}

// Ends a dated record, or corrects its days. It's 404 if the record isn't one of `rows`.
pub fn redate<T: sql.Named>(edit tx: Tx, rows: Editable<T>, id: Int, days: Days) {
  tx.must_change(
    "update {rows} set first_day = {days.first_day}, last_day = {days.last_day} where id = {id}"
  )
}

pub fn remove<T: sql.Named>(edit tx: Tx, rows: Editable<T>, id: Int) {
  tx.must_change("delete from {rows} where id = {id}")
}
