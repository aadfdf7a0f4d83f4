// The admin adds managers, and hands out their tokens.
import error
import json { Json }
import sql { Row }
import server/auth
import server/db { Tx }
import server/http { Created }
import server/row
import server/verbs { Verbs }
import ./access
import ./callers { Admin }
import ./names { Name }

pub fn add_routes(edit router: http.Router<Text>) {
  router.change("POST /managers", add_manager)

  // A token is never stored, so a retry can't be sent the same one. It gets a new one.
  router.change("POST /managers/:id/token", replace_token, key: :ignored)
}

data NewManager is Json { name: Name }
data Added is Json, Row { id: Int }

fn add_manager(admin: Admin, edit tx: Tx, new: NewManager) -> Created<Added> {
  Created(
    row.required(
      tx.execute_one<Added>(
        "insert into {access.managers(admin)} (name) values ({new.name}) returning *"
      )
    )
  )
}

// The manager's last token stops working.
fn replace_token(admin: Admin, edit tx: Tx, id: Int) -> http.Response {
  if id == callers.admin_id {
    fail error.conflict("the admin's token is the setting ADMIN_TOKEN, so change it there")
  }

  token = auth.new_token()
  tx.must_change("update {access.managers(admin)} set token_hash = {token.hash} where id = {id}")
  http.json_with_token(201, "token", token)
}
