// What the routes' requests and replies have in common.
import json { Json }
import sql { Row }
import server/db { Tx }
import server/http { Created }
import server/owned
import server/row
import ./access { Editable }
import ./calendar { Days }

pub type Name = Text
  where not it.is_blank() and it.char_count() <= 200, "must have 1 to 200 characters"

// Reads a list's `after` and `limit` from the query string.
pub type Paging = owned.Wanted<200>

pub data Added is Json, Row { id: Int }

// Runs an insert that ends with `returning id`, and replies with that id.
pub fn add(edit tx: Tx, insert: sql.Statement<sql.Returning<Added>>) -> Created<Added> {
  Created(row.required(tx.execute_one<Added>(insert)))
}

// Ends a dated record, or corrects its days. It's 404 if the record isn't one of `rows`.
pub fn redate<T: sql.Named>(edit tx: Tx, rows: Editable<T>, id: Int, days: Days) {
  tx.must_change(
    "update {rows} set first_day = {days.first_day}, last_day = {days.last_day} where id = {id}"
  )
}

pub fn remove<T: sql.Named>(edit tx: Tx, rows: Editable<T>, id: Int) {
  tx.must_change("delete from {rows} where id = {id}")
}
