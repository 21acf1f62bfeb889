// Schools, accounts and classes, and correcting the names of records that are never deleted.
import server/scenarios { TestClient, anonymous }
import ../clients { add, add_school, add_teacher, adviser, body, issue_token, report, send }
import ../fixtures { Autumn, set_up_autumn }
import ../main { with_server }
import ../replies { line_of, rows_at }

with main

test "the adviser adds schools, and each has a name of its own" {
  with_server(() => {
    expect anonymous().post("/schools", `{"name":"Գորիս 1"}`).status() == 401
    expect adviser().post("/schools", `{"name":"Գորիս 1"}`).status() == 201
    expect adviser().post("/schools", `{"name":"Գորիս 1"}`).status() == 409
    expect adviser().post("/schools", `{"name":" "}`).status() == 400
  })
}

test "only the adviser hands out tokens, and a replaced or revoked one stops working" {
  with_server(() => {
    (anna, babken) = (add_teacher("Anna"), add_teacher("Babken"))
    expect anna.client.get("/schools").status() == 200
    expect anna.client.post("/accounts/{babken.id}/token", "").status() == 403

    expect adviser().post("/accounts/{anna.id}/token", "").status() == 201
    expect adviser().delete("/accounts/{babken.id}/token").status() == 204
    for person in [anna, babken] { expect person.client.get("/schools").status() == 401 }
  })
}

test "revoking the first account's token leaves ADMIN_TOKEN working" {
  with_server(() => {
    client = issue_token(1, "admin")
    expect client.get("/accounts").status() == 200
    expect adviser().delete("/accounts/1/token").status() == 204
    expect client.get("/accounts").status() == 401
    expect adviser().get("/accounts").status() == 200
  })
}

test "a clerk belongs to one school, and sees the district's teachers" {
  with_server(() => {
    (school, anna) = (add_school("Goris"), add_teacher("Anna"))
    expect school.clerk.get("/teachers").json_at("items")
      == "[" + body("'id':{anna.id},'name':'Anna'") + "]"
    expect school.clerk.get("/accounts").status() == 403
    expect adviser().get("/accounts").int_at("items.1.school_id") == school.id

    expect send(adviser(), "/accounts", "'name':'C','role':'clerk'").status() == 400
    expect send(adviser(), "/accounts", "'name':'C','role':'clerk','school_id':99").status() == 404
    expect send(adviser(), "/accounts", "'name':'T','role':'teacher','school_id':1").status() == 400
  })
}

test "a clerk adds and renames classes in their own school only" {
  with_server(() => {
    (goris, sisian) = (add_school("Goris"), add_school("Sisian"))
    id = add(goris.clerk, "/classes", "'name':'2A'")
    _ = add(sisian.clerk, "/classes", "'name':'2A'")
    expect send(goris.clerk, "/classes", "'name':'2A'").text_at("code") == "class_name_taken"
    expect send(adviser(), "/classes", "'name':'2B'").status() == 403

    expect sisian.clerk.put("/classes/{id}", body("'name':'3A'")).status() == 404
    expect goris.clerk.put("/classes/{id}", body("'name':'3A'")).status() == 204
    listed = adviser().get("/classes?school_id={goris.id}")
    expect listed.int_at("items.size") == 1 and listed.text_at("items.0.name") == "3A"
  })
}

// ## Correcting names

fn rename(client: TestClient, path: Str, name: Str) -> Int {
  client.put(path, body("'name':'{name}'")).status()
}

test "the adviser corrects a teacher's name, and they keep their result and token" {
  with_server(() => {
    Autumn { anna, room, .. } = set_up_autumn()
    (path, earned) = ("/accounts/{anna.id}", line_of(anna))
    expect rename(adviser(), path, "Աննա") == 204

    expect rename(adviser(), path, " ") == 400
    expect adviser().put(path, body("'name':'Anna','role':'adviser'")).status() == 400
    for client in [anna.client, room.school.clerk] { expect rename(client, path, "Anna") == 403 }
    expect rename(adviser(), "/accounts/99", "Anna") == 404

    expect anna.client.get("/teachers").text_at("items.0.name") == "Աննա"
    expect report("teachers").text_at("teachers.0.name") == "Աննա" and line_of(anna) == earned
  })
}

test "the adviser corrects a school's name, but not to another school's" {
  with_server(() => {
    (goris, sisian) = (add_school("Goris"), add_school("Sisian"))
    for _ in 0..2 {
      expect rename(adviser(), "/schools/{goris.id}", "Goris 1") == 204
    }

    expect rename(adviser(), "/schools/{sisian.id}", "Goris 1") == 409
    for school in [goris, sisian] {
      expect rename(goris.clerk, "/schools/{school.id}", "X") == 403
    }

    expect rename(adviser(), "/schools/99", "X") == 404
    expect rows_at(goris.clerk.get("/schools"), "items", ["name"]) == ["Goris 1", "Sisian"]
  })
}

// These records are never deleted, so a slip in a name can only be mended in place.
test "each lasting record can be given just the names that a new one can, and nothing else changes" {
  (path, others) = each(
    ("/schools", ""),
    ("/accounts", ",'role':'teacher'"),
    ("/accounts", ",'role':'clerk','school_id':1"),
    ("/accounts", ",'role':'adviser'"),
    ("/classes", ""),
    ("/pupils", ",'number':'1'"),
  )
  with_server(() => {
    clerk = add_school("Goris").clerk
    client = if path is "/schools" | "/accounts" { adviser() } else { clerk }
    id = add(client, path, "'name':'Misspelt'{others}")
    kept = if path == "/pupils" { others } else { "" }
    original = client.get(path).body

    for (name, is_valid) in [
      ("A", true),
      (" Աննա ", true),
      ("ա".repeat(200), true),
      ("ա".repeat(201), false),
      ("", false),
      (" ", false),
    ] {
      before = client.get(path).body
      reply = client.put("{path}/{id}", body("'name':'{name}'{kept}"))
      if is_valid {
        expect reply.status() == 204
        expect client.get(path).body == original.replace("Misspelt", name)
      } else {
        expect reply.status() == 400 and client.get(path).body == before
        expect reply.body == send(client, path, "'name':'{name}'{others}").body
      }
    }
  })
}
