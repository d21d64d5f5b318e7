import server/scenarios
import ./scenes { add_record, edit_record, set_up_team, with_server }

with scenarios

test "a record is created, edited field by field, and deleted" {
  with_server(() => {
    (ann, bo) = set_up_team()
    id = add_record(
      ann,
      `{"cost":1.50,"Title":"Tea","Status":"open","Owner":"bo","Due":"2027-03-05"}`,
    )
    expect bo.get("/records/{id}").json_at("values")
      == `{"Title":"Tea","Status":"Open","Owner":"bo","Due":"2027-03-05","Cost":1.5}`

    edit_record(bo, id, `{"Status":"Done","Due":null,"Cost":100}`)
    expect ann.get("/records/{id}").json_at("values")
      == `{"Title":"Tea","Status":"Done","Owner":"bo","Cost":100}`

    expect bo.delete("/records/{id}").status() == 204
    expect ann.get("/records/{id}").status() == 404
    expect ann.patch("/records/{id}", `{"values":{}}`).status() == 404
    expect ann.delete("/records/{id}").status() == 404
  })
}

test "a value that doesn't fit its field is refused, and the reply says where" {
  with_server(() => {
    (ann, _) = set_up_team()
    for (values, field) in [
      (`{"Color":"red"}`, "values.Color"),
      (`{"Title":3}`, "values.Title"),
      (`{"Title":""}`, "values.Title"),
      (`{"Title":"a","title":"b"}`, "values.title"),
      (`{"Status":"Lost"}`, "values.Status"),
      (`{"Owner":"cy"}`, "values.Owner"),
      (`{"Due":"2027-02-29"}`, "values.Due"),
      (`{"Cost":0.00001}`, "values.Cost"),
      (`{"Cost":1e14}`, "values.Cost"),
      (`[]`, "values"),
    ] {
      reply = ann.post("/records", "\{\"values\":{values}}")
      expect reply.status() == 400 and reply.text_at("field") == field
    }
  })
}

test "a member whose name is an e-mail address can be given a record, and find it in a view" {
  with_server(() => {
    (ann, _) = set_up_team()
    cy = scenes.add_member("cy@example.com")
    task = `{"values":{"Title":"a","Owner":"Cy@Example.com"}}`
    expect ann.post("/records", task).status() == 201
    for wanted in [`"op":"is_me"`, `"op":"equal","value":"cy@example.com"`] {
      view = scenes.add_view(cy, "\{\"name\":\"Cy's\",\"filter\":\{\"field\":\"Owner\",{wanted}}}")
      expect scenes.titles(cy.get("{scenes.visit(cy, view)}/records")) == "a"
    }
  })
}

// A name of 80 characters, each in the longest form that JSON has. `n` is under 256.
fn longest_name(n: Int) -> Text { "\"{`\ud83d\ude00`.repeat(79)}\\ud83d\\ude{n.hex(2)}\"" }

test "the largest field and the largest record fit in a request" {
  with_server(() => {
    root = scenes.log_in("root")
    for id in 0..100 {
      (kind, count) = match id {
        0 => ("choice", 200)
        99 => ("text", 0)
        else => ("choice", 1)
      }

      choices = List.filled_by(count, n => longest_name(n)).join(", ")
      field = "\{\"name\": {longest_name(id)}, \"kind\": \"{kind}\", \"choices\": [{choices}]}"
      expect root.post("/fields", field).status() == 201
    }

    chosen = List.filled_by(99, id => "{longest_name(id)}: {longest_name(0)}").join(", ")
    values = "\{{chosen}, {longest_name(99)}: \"{`\u003c`.repeat(16_384)}\"}"
    edit_record(root, add_record(root, values), values)
  })
}
