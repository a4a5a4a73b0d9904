import ./crews { add_person }
import ./main { with_server }

with main

test "a scientist registers a payload, and only they can change its weight" {
  with_server(() => {
    (sam, sid) = (add_person("sam", :scientist), add_person("sid", :scientist))
    tess = add_person("tess", :technician)
    body = `{"name":"basket","grams":12000}`
    expect tess.post("/payloads", body).status() == 403
    expect sam.post("/payloads", body).text_at("registered_by") == "sam"
    expect sid.post("/payloads", body).text_at("code") == "name_taken"

    expect sid.patch("/payloads/basket", `{"grams":1}`).status() == 403
    expect tess.get("/payloads/basket").int_at("grams") == 12_000
    expect sam.patch("/payloads/basket", `{"grams":-5}`).status() == 200
    expect tess.get("/payloads").int_at("items.0.grams") == -5
    expect sam.patch("/payloads/other", `{"grams":1}`).status() == 404
  })
}

test "a weight is a whole number of grams, within 100 tonnes" {
  with_server(() => {
    sam = add_person("sam", :scientist)
    for grams in ["1.5", "100000001", "-100000001", "null", `"5"`] {
      expect sam.post("/payloads", `{"name":"basket","grams":` + grams + "}").status() == 400
    }

    expect sam.post("/payloads", `{"name":"basket","grams":100000000}`).status() == 201
  })
}
