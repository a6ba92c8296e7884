// Adding accounts, and replacing their tokens.
import server/scenarios { anonymous }
import /src/access { Role }
import /src/main { with_server }
import ./crew { admin, hire, is_refused, with_token }

with main

test "only an admin adds accounts" {
  with_server(() => {
    body = `{"name":"eve","role":"auditor"}`
    expect anonymous().post("/accounts", body).status() == 401
    expect hire("ada", :auditor).post("/accounts", body).status() == 403
    expect hire("al", :admin).post("/accounts", body).status() == 201
  })
}

test "a new token ends the last one" {
  with_server(() => {
    ada = hire("ada", :auditor)
    renewed = with_token("ada", admin().post("/accounts/2/token", "").text_at("token"))
    expect ada.get("/summary").status() == 401 and renewed.get("/summary").status() == 200
    expect admin().post("/accounts/3/token", "").status() == 404
  })
}

test "every account has just one token that works, whatever becomes of a request for another" {
  with_server(() => {
    holders = [admin()] + Role.all.map(role => hire(role.name, role))
    boss = hire("boss", :admin)
    for at, holder in holders {
      reply = boss.post("/accounts/{at + 1}/token", "")
      is_old_token_known = holder.get("/summary").status() != 401
      expect is_old_token_known == (reply.status() != 201)
      if reply.status() == 201 {
        expect with_token("new", reply.text_at("token")).get("/summary").status() != 401
      }
    }
  })
}

test "the first admin's token is the setting, and can't be replaced by a request" {
  with_server(() => {
    expect is_refused(admin().post("/accounts/1/token", ""), "token_is_a_setting")
  })
}
