// Compares the server with model.tests, on the districts that random_district.tests makes.
import ../clients { lock, unlock }
import ../main { with_server }
import ../random_district

with main

test "the reports, and what teachers see and change, agree with a plain model of a random district" {
  set_time_limit(5m)
  seed = each(0..20)
  with_server(() => {
    var (district, teachers, schools) = random_district.set_up(seed)
    random_district.check_reports(district, schools)
    random_district.check_adding_absences(edit district, schools, seed)
    random_district.check_reports(district, schools)

    // Teachers try the first assessment's scores while it's locked, and then while the second is.
    expect [lock(1), lock(2)] == [204, 204]
    district.is_first_locked = true
    random_district.check_lists(district, teachers)
    random_district.check_scores(edit district, teachers, seed)
    expect unlock(1) == 204
    district.is_first_locked = false
    random_district.check_lists(district, teachers)
    random_district.check_scores(edit district, teachers, seed)

    random_district.check_reports(district, schools)
    random_district.check_deleting_scores(district, schools)
  })
}
