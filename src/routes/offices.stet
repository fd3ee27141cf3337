// The admin adds grants offices, and hands out their tokens.
import json { Json }
import sql { Row }
import server/auth
import server/db { Tx }
import server/http { Created }
import server/row
import ../access { Admin, Bearer }
import ../values { Name }
import ./writes { add_change }

pub fn add_routes(edit router: http.Router<Bearer>) {
  add_change(edit router, "POST /offices", add_office)

  // A token is never stored, so a retry can't be sent the same one. It gets a new one.
  add_change(edit router, "POST /offices/:id/token", replace_token, key: :ignored)
}

data NewOffice is Json { name: Name }
data Added is Json, Row { id: Int }

fn add_office(admin: Admin, edit tx: Tx, new: NewOffice) -> Created<Added> {
  Created(
    row.required(
      tx.execute_one<Added>(
        "insert into {access.offices(admin)} (name) values ({new.name}) returning *"
      )
    )
  )
}

// The office's last token stops working. This waits for any write of its that's under way.
fn replace_token(admin: Admin, edit tx: Tx, id: Int) -> http.Response {
  token = auth.new_token()
  tx.must_change("update {access.offices(admin)} set token_hash = {token.hash} where id = {id}")
  http.json_with_token(201, "token", token)
}
