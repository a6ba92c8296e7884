// An admin adds accounts, and hands out their tokens.
import error
import json { Json }
import server/auth
import server/db { Tx }
import server/http { Staff }
import server/row
import ./access { Role }
import ./arrivals
import ./database

pub fn add_routes(edit router: http.Router<Text>) {
  arrivals.add_change(edit router, "POST /accounts", add_account)

  // A token is never stored, so a retry can't be sent the same one. It gets a new one.
  arrivals.add_change(edit router, "POST /accounts/:id/token", replace_token, key: :ignored)
}

type Name = Text where 1 <= it.char_count() <= 100

data NewAccount is Json { name: Name, role: Role }

fn add_account(admin: Staff<Text>, edit tx: Tx, new: NewAccount) -> http.Response {
  database.take_turn(edit tx)
  token = auth.new_token()
  id = row.required(tx.execute_one<Int>("""
    insert into {access.accounts_for_admin(admin)} (name, role, token_hash)
    values ({new.name}, {new.role}, {token.hash}) returning id
    """))
  http.json(201, json.object().put("id", id).finish()).with_token("token", token)
}

// The account's last token stops working. `must_change` fails with 404 if no row matches.
fn replace_token(admin: Staff<Text>, edit tx: Tx, id: Int) -> http.Response {
  if id == access.admin_id {
    fail error.conflict("change ADMIN_TOKEN to replace this token", code: "token_is_a_setting")
  }

  database.take_turn(edit tx)
  token = auth.new_token()
  tx.must_change(
    "update {access.accounts_for_admin(admin)} set token_hash = {token.hash} where id = {id}"
  )
  http.json_with_token(201, "token", token)
}
