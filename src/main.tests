// Starting the server, and the settings that all of its routes share. Each other subject has a file
// of its own, and they all send their requests through src/crews.tests.
import server/db { Schema }
import server/scenarios { anonymous, run_command, set_peer }
import server/test_db
import ./crews { add_person, admin, is_conflict, with_token }
import ./fixtures { lamp_crew }

with main

test "the server doesn't start with no ADMIN_TOKEN, or with one of 15 bytes" {
  if each(true, false) {
    _ = Keys.known.swap_remove("ADMIN_TOKEN")
  } else {
    Keys.put("ADMIN_TOKEN", "x".repeat(15))
  }

  test_db.run(main, database.Migrations.steps, autostart: false, () => {
    ended = run_command("")
    expect ended.exit_code == 2 and ended.stderr.contains("ADMIN_TOKEN")
  })
}

test "the server starts with an ADMIN_TOKEN of 16 bytes, and /healthz needs no token" {
  Keys.put("ADMIN_TOKEN", "x".repeat(16))
  with_server(() => {
    expect anonymous().get("/healthz").status() == 200
    expect with_token("admin", "x".repeat(16)).get("/accounts").status() == 200
  })
}

test "/healthz doesn't look at the database" {
  with_server(() => {
    set_peer("sql", :down)
    expect admin().get("/dives").status() == 503 and anonymous().get("/healthz").status() == 200
  })
}

test "a body is at most 64 KiB, or 128 KiB for a plan's correction" {
  payload = `{"name":"rocks","grams":1}`
  with_server(() => {
    crew = lamp_crew()
    expect crew.scientist.post("/payloads", payload.pad_end(65_537)).status() == 413
    expect crew.scientist.post("/payloads", payload.pad_end(65_536)).status() == 201
    expect crew.correct("up", `{}`.pad_end(131_073)).status() == 413
    expect crew.correct("up", `{}`.pad_end(131_072)).status() == 200
  })
}

test "an idempotency key is ignored" {
  with_server(() => {
    sam = add_person("sam", :scientist).with_header("idempotency-key", "the-same-key")
    expect sam.post("/payloads", `{"name":"rocks","grams":1}`).status() == 201
    expect is_conflict(sam.post("/payloads", `{"name":"rocks","grams":1}`), "name_taken")
    expect sam.post("/payloads", `{"name":"water","grams":1}`).status() == 201
  })
}
