import keys
import server/scenarios { TestClient, anonymous }
import server/two_worlds
import ./scene { add_person, admin, enter_sense, propose, with_server }

with scenarios
with Keys, keys.KeyChecks = scene.fake_keys()

test "only the admin manages accounts" {
  with_server(() => {
    expect anonymous().get("/accounts").status() == 401
    for role in ["reader", "contributor", "reviewer"] {
      person = add_person(role, role)
      expect person.get("/accounts").status() == 403
      expect person.post("/accounts", `{"name":"eve","role":"admin"}`).status() == 403
      expect person.post("/accounts/1/token", "").status() == 403
      expect person.delete("/accounts/1/token").status() == 403
    }

    expect admin().get("/accounts").json_at("items.3")
      == `{"id":4,"name":"reviewer","role":"reviewer"}`
  })
}

test "a token stops working once it's replaced or revoked" {
  with_server(() => {
    (ann, bo) = (add_person("ann", "admin"), add_person("bo", "admin"))
    expect ann.get("/accounts").status() == 200 and bo.get("/accounts").status() == 200
    expect admin().post("/accounts/2/token", "").status() == 201
    expect admin().delete("/accounts/3/token").status() == 204
    expect ann.get("/accounts").status() == 401 and bo.get("/accounts").status() == 401
    expect admin().post("/accounts/9/token", "").status() == 404
  })
}

type AccountId = Int where 1 <= it <= 3
data TokenCall { account: AccountId, is_revoked: Bool }

test "each account has one working token at most, which is the one that its admin was told of" (
  calls: [TokenCall; 6],
) {
  set_time_limit(5m)
  with_server(() => {
    var holders: List<TestClient> = [
      admin(),
      add_person("ann", "reader"),
      add_person("rex", "admin"),
    ]
    var current = Map.of_pairs([(1, 0), (2, 1), (3, 2)])  // An account's place in `holders`
    bo = add_person("bo", "admin")
    for call in calls {
      path = "/accounts/{call.account}/token"
      reply = if call.is_revoked { bo.delete(path) } else { bo.post(path, "") }
      if reply.status() == 204 { _ = current.swap_remove(call.account) }
      if reply.status() == 201 {
        current[call.account] = holders.size
        holders.push(scene.with_token("holder {holders.size}", reply.text_at("token")))
      }

      for i, holder in holders {
        expect holder.get("/senses").status() == if current.values().has(i) { 200 } else { 401 }
      }
    }
  })
}

test "the first admin's token is a setting, so it can't be replaced or revoked by a call" {
  with_server(() => {
    bo = add_person("bo", "admin")
    for reply in [bo.delete("/accounts/1/token"), bo.post("/accounts/1/token", "")] {
      expect reply.status() == 409 and reply.text_at("code") == "token_is_a_setting"
    }

    expect admin().get("/accounts").status() == 200
  })
}

test "nothing that others are sent depends on an account's name or role" {
  set_time_limit(5m)
  two_worlds.run(with_server, worlds => {
    (ann, rex) = (add_person("ann", "contributor"), add_person("rex", "reviewer"))
    _ = propose(ann, enter_sense(ann, "en", "fever"), "equal", enter_sense(ann, "de", "Fieber"))
    _ = scene.upload(rex, scene.sheet_of([
      "en,fever,fever,clinical,equal,de,Fieber,Fieber,clinical",
    ]))
    _ = worlds.secretly_either(
      owner: admin(),
      outsiders: [rex, anonymous()],
      () => admin().post("/accounts", `{"name":"Ida","role":"reader"}`),
      () => admin().post("/accounts", `{"name":"Bo","role":"reviewer"}`),
    )
  })
}
