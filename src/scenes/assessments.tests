// The days of an assessment, and of the scores in it.
import tasks
import server/scenarios { wait }
import ../clients { add_assessment, add_school, adviser, dated, delete_score, redate, score, send }
import ../fixtures { with_assessments }
import ../main { with_server }

with main

test "assessments don't overlap, and keep their scores within their days" {
  with_assessments(() => {
    aram = add_school("Goris").add_pupil("Aram")
    expect send(adviser(), "/assessments", "'name':'B',{dated("09-12", "09-13")}").text_at("code")
      == "assessments_overlap"
    expect send(adviser(), "/assessments", "'name':'B',{dated("12-01")}").status() == 400

    expect score(adviser(), 1, aram, "2025-09-13", "40").status() == 409
    for points in ["-1", "10000.01", "1.234", "null"] {
      expect score(adviser(), 1, aram, "2025-09-12", points).status() == 400
    }

    expect score(adviser(), 1, aram, "2025-09-12", "40.5").status() == 204
    expect redate(adviser(), "/assessments/1", dated("09-08", "09-11")).status() == 409
    expect redate(adviser(), "/assessments/1", dated("09-08", "09-19")).status() == 204
    expect adviser().delete("/assessments/1").text_at("code") == "assessment_has_scores"
    expect delete_score(adviser(), 1, aram).status() == 204
    expect adviser().delete("/assessments/1").status() == 204
  })
}

test "a score can't slip in while its day is taken out of the assessment" {
  with_assessments(() => {
    aram = add_school("Goris").add_pupil("Aram")
    statuses = simulate(only: [], () => tasks.map_index(2, i => {
      if i == 0 {
        return score(adviser(), 1, aram, "2025-09-12", "40").status()
      }

      redate(adviser(), "/assessments/1", dated("09-08", "09-11")).status()
    }))

    expect statuses.sorted() == [204, 409]
  })
}

// The clock starts at 09:00 UTC on 2027-03-01, so midnight in Armenia is 11 hours later.
test "a score can't be entered before its day has begun in Armenia" {
  with_server(() => {
    spring = add_assessment("Spring", "'first_day':'2027-03-01','last_day':'2027-03-05'")
    aram = add_school("Goris").add_pupil("Aram")
    wait(10h + 50m)
    expect score(adviser(), spring, aram, "2027-03-02", "40").status() == 400
    wait(10m)
    expect score(adviser(), spring, aram, "2027-03-02", "40").status() == 204
  })
}
