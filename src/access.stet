// Who is calling. The records belong to one storage provider, so what a caller may do depends only
// on their role.

import error
import json { Json }
import keys
import sql { Row }
import server/auth
import server/http { SignedIn, Staff }
import server/row_ids
import server/tables
import server/verbs { NoDatabase }

// The library takes the last for the highest, and calls it staff. No role includes another's work.
pub type Role = technician | handler | contractor | auditor | admin
pub Role is Json
pub Role is Row

// The first migration adds this account.
pub const admin_id = 1

data TokenOwner is Row { id: Int, role: Role }

// The admin's token is a setting. Every other is stored, as its hash.
pub fn sign_in(request: http.SignInRequest, admin_token: keys.Key) -> auth.SignIn<Text> {
  proof = auth.verify_key("ADMIN_TOKEN", request.bearer(), admin_token) catch e {
    return auth.key_unavailable(e)
  }

  if proof is not none {
    return auth.by_proof_lookup(proof, _ => :found("{admin_id}", Int(Role.admin)))
  }

  auth.by_hash(request.bearer(), hash => {
    owner = Accounts.whole().find_by_token<TokenOwner>("token_hash", hash) else return :unknown
    :found("{owner.id}", Int(owner.role))
  })
}

// ## Callers
// A handler's first parameter is one of these, or a Staff for an admin. `id` is the account's.

pub check Technician { pub readonly id: Int }

pub Technician is verbs.Caller<Text> {
  checks = ["technician"]
  fn admit(take by: SignedIn<Text>, _given: (), edit _tx: NoDatabase) -> Technician {
    Technician { id: account_with_role(by, :technician) }
  }
}

pub check Handler { pub readonly id: Int }

pub Handler is verbs.Caller<Text> {
  checks = ["handler"]
  fn admit(take by: SignedIn<Text>, _given: (), edit _tx: NoDatabase) -> Handler {
    Handler { id: account_with_role(by, :handler) }
  }
}

pub check Contractor { pub readonly id: Int }

pub Contractor is verbs.Caller<Text> {
  checks = ["contractor"]
  fn admit(take by: SignedIn<Text>, _given: (), edit _tx: NoDatabase) -> Contractor {
    Contractor { id: account_with_role(by, :contractor) }
  }
}

pub check Auditor { pub readonly id: Int }

pub Auditor is verbs.Caller<Text> {
  checks = ["auditor"]
  fn admit(take by: SignedIn<Text>, _given: (), edit _tx: NoDatabase) -> Auditor {
    Auditor { id: account_with_role(by, :auditor) }
  }
}

fn account_with_role(caller: SignedIn<Text>, role: Role) -> Int {
  if caller.role != Int(role) { fail error.forbidden("this needs the role {role}") }
  caller.id.to_int() else panic("sign_in names a caller by their account's id")
}

// ## Tables
// The others have no line, and any statement may name them.

pub type Accounts {}

Accounts is tables.Shared {
  name = "account"
  fixed = ["name", "role"]
}

pub fn accounts_for_admin(_: Staff<Text>) -> sql.Writable<Accounts, sql.Everyone> {
  Accounts.rows()
}

pub data Person is Row { id: Int, name: Text }

pub fn people() -> sql.Rows<Person> { "select id, name from {Accounts.rows()}" }

// This line allows an `Id<Bins>`, which a change needs in order to reply with a bin's label.
pub type Bins {}

Bins is tables.Shared {
  name = "bin"
  fixed = ["label", "opened_by", "opened_at"]
}

pub Bins is row_ids.Table {
  Key = Int
  fn column() -> row_ids.Column { Bins.whole().ids_in("id") }
}

pub fn bins() -> sql.Writable<Bins, sql.Everyone> { Bins.rows() }
