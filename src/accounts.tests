import server/scenarios { anonymous }
import ./crews { add_person, admin, new_crew, race, send_around, with_new_token }
import ./main { with_server }

with main

test "only an admin adds accounts, and each has its own name" {
  with_server(() => {
    (sue, body) = (add_person("sue", :supervisor), `{"name":"sue","role":"admin"}`)
    expect anonymous().post("/accounts", body).status() == 401
    expect sue.post("/accounts", body).status() == 403
    expect admin().post("/accounts", body).text_at("code") == "name_taken"
    expect admin().post("/accounts", `{"name":"Sue","role":"admin"}`).status() == 400
  })
}

test "a token stops working once it's replaced or revoked" {
  with_server(() => {
    (ann, bo) = (add_person("ann", :admin), add_person("bo", :admin))
    expect ann.delete("/accounts/bo/token").status() == 204
    expect bo.post("/accounts/bo/token", "").status() == 401
    expect ann.post("/accounts/ann/token", "").status() == 201
    expect ann.post("/accounts/ann/token", "").status() == 401
    expect admin().post("/accounts/nobody/token", "").status() == 404
  })
}

test "whatever the account, its token ends exactly when the reply says so" {
  method = each("DELETE", "POST")
  with_server(() => {
    people = [admin()] + Role.all.map(role => add_person("some-{role}", role))
    for person in reverse people {
      is_done = admin().call(method, "/accounts/{person.name}/token", "").status() < 300
      expect person.get("/dives").status() == if is_done { 401 } else { 200 }
    }
  })
}

test "ADMIN_TOKEN can't be revoked or replaced by a request" {
  with_server(() => {
    expect admin().delete("/accounts/admin/token").status() == 409
    expect admin().post("/accounts/admin/token", "").text_at("code") == "token_is_setting"
    expect admin().get("/dives").status() == 200
  })
}

test "an admin finds each account, and sees whether it has a token and no more" {
  with_server(() => {
    first = `{"name":"admin","role":"admin","has_token":true}`
    without = `{"items":[` + first + `,{"name":"ann","role":"admin","has_token":false}]}`
    expect admin().post("/accounts", `{"name":"ann","role":"admin"}`).status() == 201
    expect admin().get("/accounts").body == without

    ann = with_new_token("ann")
    for asker in [admin(), ann] {
      expect asker.get("/accounts").body == without.replace("false", "true")
    }

    expect admin().delete("/accounts/ann/token").status() == 204
    expect admin().get("/accounts").body == without and ann.get("/accounts").status() == 401
  })
}

test "only an admin lists the accounts" {
  with_server(() => {
    crew = new_crew()
    for path in ["/accounts", "/accounts?after=nonsense"] {
      expect anonymous().get(path).status() == 401
      for person in [crew.scientist, crew.technician, crew.supervisor] {
        expect person.get(path).status() == 403
      }
    }

    expect admin().get("/accounts").json_at("items.2")
      == `{"name":"sue","role":"supervisor","has_token":true}`
  })
}

test "the accounts come 100 at a time, by name" {
  with_server(() => {
    for n in reverse 1..=100 {
      body = json.object().text("name", "p{n.zero_pad(3)}").text("role", "scientist").finish()
      expect admin().post("/accounts", body).status() == 201
    }

    page = admin().get("/accounts")
    expect page.int_at("items.size") == 100 and page.text_at("items.0.name") == "admin"
    for n in 1..100 { expect page.text_at("items.{n}.name") == "p{n.zero_pad(3)}" }
    expect admin().get("/accounts?after={page.text_at("next")}").body
      == `{"items":[{"name":"p100","role":"scientist","has_token":false}]}`
  })
}

test "an admin whose token is revoked can't get another by a request that they'd begun" {
  with_server(() => {
    renewal = add_person("ann", :admin).new_request("POST", "/accounts/ann/token", `{}`)
    expect send_around(renewal, () => admin().delete("/accounts/ann/token")).status() == 401
  })
}

test "of two admins who revoke each other at once, just one does" {
  with_server(() => {
    (ann, bo) = (add_person("ann", :admin), add_person("bo", :admin))
    (by_ann, by_bo) =
      race(() => ann.delete("/accounts/bo/token"), () => bo.delete("/accounts/ann/token"))
    expect [by_ann.status(), by_bo.status()].sorted() == [204, 401]
    for (person, reply) in [(ann, by_ann), (bo, by_bo)] {
      expect person.get("/dives").status() == if reply.status() == 204 { 200 } else { 401 }
    }
  })
}
