// What the routes' requests and replies have in common.
import json { Json }
import sql { Row }
import server/db { Tx }
import server/http { Created }
import server/owned
import server/row

pub type Name = Text
  where not it.is_blank() and it.char_count() <= 200, "must have 1 to 200 characters"

// Reads a list's `after` and `limit` from the query string.
pub type Paging = owned.Wanted<200>

pub data Added is Json, Row { id: Int }

// Runs an insert that ends with `returning id`, and replies with that id.
pub fn add(edit tx: Tx, insert: sql.Statement<sql.Returning<Added>>) -> Created<Added> {
  Created(row.required(tx.execute_one<Added>(insert)))
}
