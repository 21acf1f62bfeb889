// Nobody but a pupil's own teachers and the adviser can tell whether they have a score.
import server/scenarios { TestClient }
import server/two_worlds
import ../clients { add_teacher, dated, delete_score, list_scores, redate, score }
import ../fixtures { Neighbours, set_up_neighbours, with_assessments }
import ../main

with main

// Tries to enter a first score on one of Anna's days and on each of Babken's, and then to delete
// it.
fn probe_score(client: TestClient, pupil: Int) -> List<(Int, Text)> {
  days = ["09-10", "09-07", "09-13", "11-17"]
  var replies = days.map(day => score(client, 1, pupil, "2025-{day}", "1"))
  replies.push(delete_score(client, 1, pupil))
  replies.map(reply => (reply.status(), copy reply.body))
}

test "a refusal is the same whether or not the pupil has a score" {
  who = each(0..3)
  with_assessments(() => {
    Neighbours { aram, anna, babken, clerk } = set_up_neighbours()
    (outsider, statuses) = [
      (babken, [403, 409, 409, 409, 404]),
      (add_teacher("Stranger").client, [403, 403, 403, 403, 404]),
      (clerk, [403, 403, 403, 403, 403]),
    ][who]

    without_score = probe_score(outsider, aram)
    expect without_score.map(reply => reply.0) == statuses
    expect score(anna, 1, aram, "2025-09-10", "40").status() == 204
    expect probe_score(outsider, aram) == without_score
    expect list_scores(anna, 1).text_at("items.0.points") == "40.00"
  })
}

// This also tries every other route, including any that's added later.
test "nobody else can tell whether a pupil has a score" {
  set_time_limit(10m)
  two_worlds.run(with_assessments, worlds => {
    Neighbours { aram, anna, babken, clerk } = set_up_neighbours()
    outsiders = [babken, clerk]
    _ = worlds.secretly(anna, outsiders, () => score(anna, 1, aram, "2025-09-10", "40"))
    worlds.also_get(["/reports/untaught?from=1&to=2"])
    for outsider in outsiders {
      _ = probe_score(outsider, aram)

      // This takes Aram off the list for the day of the score, which the search doesn't think of.
      _ = redate(outsider, "/enrolments/1", dated("09-01", "09-09"))
      _ = redate(outsider, "/enrolments/1", dated("09-01", "09-30"))
    }
  })
}
