// A list or a report refuses a query parameter that it doesn't take.
import server/scenarios { Reply, anonymous }
import ../clients { add_school, adviser, report, send }
import ../fixtures { set_up_autumn, with_assessments }
import ../main { with_server }

with main

fn expect_unknown(reply: Reply, name: Str) {
  expect reply.status() == 400
  expect reply.text_at("error") == "{name}: isn't a parameter of this route"
}

test "a misspelt filter is refused by name, and the right ones still work" {
  with_server(() => {
    room = set_up_autumn().room
    (clerk, aram) = (room.school.clerk, room.pupils[0])
    expect_unknown(report("untaught", "&reson=absent"), "reson")
    expect_unknown(report("teachers", "&school_id=1"), "school_id")
    expect_unknown(report("teachers", "&limit=5"), "limit")
    expect_unknown(clerk.get("/absences?enrolment_id=1"), "enrolment_id")
    expect_unknown(adviser().get("/reports/teachers?form=1&to=2"), "form")

    expect report("pupils", "&pupil_id={aram}&limit=5").status() == 200
    expect clerk.get("/absences?class_id={room.class}&pupil_id={aram}&on=2025-10-06&limit=5")
        .status()
      == 200
    expect report("teachers", "&school_id=1", by: clerk).status() == 403
    expect anonymous().get("/schools?name=Goris").status() == 401
    expect anonymous().get("/healthz?probe=1").status() == 200
  })
}

test "only the first unknown parameter is named, and a route that writes ignores its query" {
  with_server(() => {
    expect_unknown(adviser().get("/schools?zone=1&area=2"), "zone")
    expect send(add_school("Goris").clerk, "/classes?zone=1", "'name':'2A'").status() == 201
  })
}

// Each list and report, with the parameters that README.md gives it.
const parameters_of: List<(Text, Text)> = [
  ("/schools?", "after limit"),
  ("/accounts?", "after limit"),
  ("/teachers?", "after limit"),
  ("/assessments?", "after limit"),
  ("/assessments/1/scores?", "after limit"),
  ("/classes?", "after limit school_id"),
  ("/pupils?", "after limit number"),
  ("/enrolments?", "after limit class_id pupil_id on"),
  ("/absences?", "after limit class_id pupil_id on"),
  ("/slots?", "after limit class_id"),
  ("/closures?", "after limit school_id"),
  ("/assignments?", "after limit class_id teacher_id"),
  ("/covers?", "after limit assignment_id substitute_id"),
  ("/reports/teachers?from=1&to=2&", ""),
  ("/reports/pupils?from=1&to=2&", "after limit pupil_id"),
  ("/reports/untaught?from=1&to=2&", "reason"),
]

test "each list and report takes just its own parameters, however another is written" {
  var names = Set<Text>.of(["id", "from", "to", "Limit", "limi", "limits", "դպրոց"])
  for (_, taken) in parameters_of {
    for name in taken.words() { names.add(name) }
  }

  with_assessments(() => {
    for (path, taken) in parameters_of {
      for name in names {
        if path.contains("{name}=") { continue }

        encoded = name.percent_encode()
        if taken.words().has(name) {
          value = if name == "limit" { "1" } else { "" }
          expect adviser().get("{path}{encoded}={value}").status() == 200
          continue
        }

        for query in ["{encoded}=1", "{encoded}=", encoded] {
          expect_unknown(adviser().get("{path}{query}"), name)
        }
      }
    }

    expect adviser().get("/assessments?%6Cimit=1&").int_at("items.size") == 1
  })
}
