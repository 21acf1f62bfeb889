// Locking an assessment, so that no teacher changes its scores.
import sql
import tasks
import server/test_db
import ../clients {
  add_teacher, adviser, dated, delete_score, list_scores, lock, redate, score, unlock,
}
import ../fixtures { Autumn, Neighbours, set_up_autumn, set_up_neighbours, with_assessments }
import ../main { with_server, with_upgrade }
import ../replies { line_of, reported, rows_at }

with main

fn locks() -> List<Text> {
  rows_at(adviser().get("/assessments"), "items", ["name", "locked"])
}

test "only the adviser locks and unlocks an assessment, and may do either twice" {
  with_server(() => {
    Autumn { anna, room, .. } = set_up_autumn()
    others = [anna.client, room.school.clerk]
    for client in others { expect lock(2, by: client) == 403 }
    expect locks() == ["September false", "November false"]

    expect [lock(2), lock(2)] == [204, 204]
    for client in others { expect unlock(2, by: client) == 403 }
    expect locks() == ["September false", "November true"]

    expect [unlock(2), unlock(2)] == [204, 204]
    expect locks() == ["September false", "November false"]
    expect [lock(99), unlock(99)] == [404, 404]
  })
}

test "an assessment that was stored before locks is unlocked" {
  stored: Sql =
    "insert into assessment (name, first_day, last_day) values ('May', '2025-05-19', '2025-05-23')"
  with_upgrade(:locks_and_period_checks, stored, () => {
    expect locks() == ["May false"]
    expect lock(1) == 204 and locks() == ["May true"]
  })
}

test "a teacher can't raise their result once the assessment is locked" {
  with_server(() => {
    Autumn { anna, room, .. } = set_up_autumn()
    (aram, worst) = (room.pupils[0], List.filled_by(3, n => room.school.add_pupil("W{n}")))
    for id in worst {
      expect room.school.enrol(id, room.class, dated("09-01")).status() == 201
      expect score(anna.client, 1, id, "2025-09-08", "30").status() == 204
      expect score(anna.client, 2, id, "2025-11-17", "20").status() == 204
    }

    earned = reported(13, 13, "130.00", change: "20.77", credited: "270.00")
    expect line_of(anna) == earned
    expect lock(2) == 204
    for id in worst {
      expect delete_score(anna.client, 2, id).status() == 409
      expect score(anna.client, 2, id, "2025-11-17", "60").status() == 409
    }

    expect list_scores(anna.client, 2).int_at("items.size") == 13
    expect line_of(anna) == earned
    expect score(anna.client, 1, aram, "2025-09-08", "30").status() == 204
    expect score(adviser(), 2, aram, "2025-11-17", "60").status() == 204

    expect unlock(2) == 204
    for id in worst { expect delete_score(anna.client, 2, id).status() == 204 }

    expect line_of(anna) == reported(10, 10, "100.00", change: "30.00", credited: "300.00")
  })
}

test "a lock's refusal is the same for every teacher and pupil, with or without a score" {
  with_server(() => {
    (Autumn { anna, room, .. }, gor) = (set_up_autumn(), add_teacher("Gor"))
    (aram, classmate, nobody) = (room.pupils[0], room.pupils[1], 99)
    expect delete_score(adviser(), 2, aram).status() == 204
    expect lock(2) == 204

    for teacher in [anna.client, gor.client] {
      for pupil in [aram, classmate, nobody] {
        for reply in [
          score(teacher, 2, pupil, "2025-11-17", "60"),
          delete_score(teacher, 2, pupil),
        ] {
          expect reply.status() == 409
          expect reply.body
            == `{"error":"the assessment is locked, so only an adviser can change its scores"}`
        }
      }
    }

    expect score(anna.client, 2, aram, "2025-11-17", "-1").status() == 400
    expect score(room.school.clerk, 2, aram, "2025-11-17", "60").status() == 403
    expect delete_score(adviser(), 2, classmate).status() == 204
  })
}

test "a lock is answered before a day in the future is, and stops no correction of other records" {
  with_server(() => {
    Autumn { anna, sona, room } = set_up_autumn()
    expect lock(2) == 204
    expect score(anna.client, 2, room.pupils[0], "2099-01-01", "60").status() == 409
    expect score(adviser(), 2, room.pupils[0], "2099-01-01", "60").status() == 400

    expect redate(adviser(), "/assessments/2", dated("11-17", "11-28")).status() == 204
    expect locks() == ["September false", "November true"]
    expect room.school.cover(room.assignment, sona, dated("10-06", "10-13")).status() == 201
    expect line_of(anna) == reported(10, 10, "80.00", change: "30.00", credited: "240.00")
  })
}

test "once a lock has been answered, a teacher's write that was under way isn't saved" {
  is_delete = each(false, true)
  with_assessments(() => {
    Neighbours { aram, anna, .. } = set_up_neighbours()
    expect score(anna, 1, aram, "2025-09-10", "40").status() == 204
    before = test_db.rows("select * from score")

    (reply, when_locked) = simulate(
      only: [],
      () => tasks.all(
        () => if is_delete {
          delete_score(anna, 1, aram)
        } else {
          score(anna, 1, aram, "2025-09-10", "99")
        },
        () => {
          expect lock(1) == 204
          test_db.rows("select * from score")
        },
      ),
    )

    expect test_db.rows("select * from score") == when_locked
    expect reply.status() == if when_locked == before { 409 } else { 204 }
  })
}
