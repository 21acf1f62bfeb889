// The district's schools, which the adviser adds.
import json { Json }
import server/db { Tx }
import server/http { Created }
import server/verbs { Verbs }
import ./access { Adviser }
import ./api { Added, Name }

pub fn add_routes(edit router: http.Router<Text>) { router.change("POST /schools", add_school) }

data NewSchool is Json { name: Name }

fn add_school(adviser: Adviser, edit tx: Tx, new: NewSchool) -> Created<Added> {
  schools = access.editable_schools(adviser)
  api.add(edit tx, "insert into {schools} (name) values ({new.name}) returning id")
}
