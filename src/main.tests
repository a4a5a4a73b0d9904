// These tests run the real server beside an empty database, on a simulated network and clock.
import json
import keys { FakeKeys }
import server/db { Schema }
import server/scenarios { TestClient, anonymous, as_user }
import server/test_db

with scenarios

const admin_token: Str = "the admin's token for tests"

// The test database accepts any client, so its password is empty.
with Keys, KeyChecks =
  FakeKeys.with_keys([("DATABASE_URL", "".bytes), ("ADMIN_TOKEN", admin_token.bytes)])

fn with_server(scene: fn()) { test_db.run(main, database.Migrations.steps, scene) }

// ## Accounts

fn with_token(name: Str, token: Str) -> TestClient {
  as_user(name).with_header("authorization", "Bearer {token}")
}

fn admin() -> TestClient { with_token("admin", admin_token) }

fn add_person(name: Str, role: Role) -> TestClient {
  body = json.object().text("name", name).text("role", role.name).finish()
  expect admin().post("/accounts", body).status() == 201
  with_token(name, admin().post("/accounts/{name}/token", "").text_at("token"))
}

test "only an admin adds accounts, and each has its own name" {
  with_server(() => {
    (sue, body) = (add_person("sue", :supervisor), `{"name":"sue","role":"admin"}`)
    expect anonymous().post("/accounts", body).status() == 401
    expect sue.post("/accounts", body).status() == 403
    expect admin().post("/accounts", body).text_at("code") == "name_taken"
    expect admin().post("/accounts", `{"name":"Sue","role":"admin"}`).status() == 400
  })
}

test "a token stops working once it's replaced or revoked" {
  with_server(() => {
    (ann, bo) = (add_person("ann", :admin), add_person("bo", :admin))
    expect ann.delete("/accounts/bo/token").status() == 204
    expect bo.post("/accounts/bo/token", "").status() == 401
    expect ann.post("/accounts/ann/token", "").status() == 201
    expect ann.post("/accounts/ann/token", "").status() == 401
    expect admin().post("/accounts/nobody/token", "").status() == 404
  })
}

// ## Payloads

test "a scientist registers a payload, and only they can change its weight" {
  with_server(() => {
    (sam, sid) = (add_person("sam", :scientist), add_person("sid", :scientist))
    tess = add_person("tess", :technician)
    body = `{"name":"basket","grams":12000}`
    expect tess.post("/payloads", body).status() == 403
    expect sam.post("/payloads", body).text_at("registered_by") == "sam"
    expect sid.post("/payloads", body).text_at("code") == "name_taken"

    expect sid.patch("/payloads/basket", `{"grams":1}`).status() == 403
    expect tess.get("/payloads/basket").int_at("grams") == 12_000
    expect sam.patch("/payloads/basket", `{"grams":-5}`).status() == 200
    expect tess.get("/payloads").int_at("items.0.grams") == -5
    expect sam.patch("/payloads/other", `{"grams":1}`).status() == 404
  })
}

test "a weight is a whole number of grams, within 100 tonnes" {
  with_server(() => {
    sam = add_person("sam", :scientist)
    for grams in ["1.5", "100000001", "-100000001", "null", `"5"`] {
      expect sam.post("/payloads", `{"name":"basket","grams":` + grams + "}").status() == 400
    }

    expect sam.post("/payloads", `{"name":"basket","grams":100000000}`).status() == 201
  })
}
