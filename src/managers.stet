// The admin adds managers.
import json { Json }
import sql { Row }
import server/db { Tx }
import server/http { Created }
import server/row
import server/verbs { Verbs }
import ./access { Admin }
import ./names { Name }

pub fn add_routes(edit router: http.Router<Text>) { router.change("POST /managers", add_manager) }

data NewManager is Json { name: Name }
data Added is Json, Row { id: Int }

fn add_manager(admin: Admin, edit tx: Tx, new: NewManager) -> Created<Added> {
  Created(
    row.required(
      tx.execute_one<Added>(
        "insert into {access.managers(admin)} (name) values ({new.name}) returning *"
      )
    )
  )
}
