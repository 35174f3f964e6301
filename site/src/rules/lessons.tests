import ./examples { entries, small_team }

fn outcomes(facts: Facts, plan: Str) -> List<Text> {
  facts.work_out(entries(plan)).map(course => match course.outcome {
    :booked(lessons, ready) => {
      given = lessons.map(lesson => "{lesson.week.label()} {lesson.teacher else "alone"}")
      "{given.join(", ")} > {ready.label()}"
    }
    :on_hold(hold) => Text(hold.name)
  })
}

expect outcomes(small_team(), "").is_empty()

test "a shortfall of exactly one takes one lesson, and a hair more takes two" {
  expect outcomes(small_team(), "Cy:api/auth Dee:api/auth")
    == ["Jul 5 Ben > Jul 12", "Jul 5 Ben, Jul 12 Ben > Jul 19"]
}

test "the most familiar reviewer who's in teaches, and the learner's week away is skipped" {
  facts = small_team(away: [("Ben", :jul_5), ("Dee", :jul_12)])
  expect outcomes(facts, "Dee:api/auth") == ["Jul 5 Ana, Jul 19 Ben > Jul 26"]
}

test "a week with no reviewer in is skipped, even if a ready learner is in" {
  facts = small_team(away: [("Ana", :jul_12), ("Ben", :jul_12)])
  expect outcomes(facts, "Cy:api/auth Dee:api/auth")
    == ["Jul 5 Ben > Jul 12", "Jul 5 Ben, Jul 19 Ben > Jul 26"]
}

test "a folder that nobody knows is learned alone, even once someone else is ready" {
  facts = small_team(away: [("Dee", :jul_5), ("Dee", :jul_12)])
  expect outcomes(facts, "Cy:api/billing Dee:api/billing")
    == ["Jul 5 alone, Jul 12 alone > Jul 19", "Jul 19 alone, Jul 26 alone > Aug 2"]
}

test "someone is ready the week after their last lesson, even if they're away then" {
  expect outcomes(small_team(away: [("Cy", :jul_12)]), "Cy:api/auth") == ["Jul 5 Ben > Jul 12"]
}

test "the last lesson can be on Aug 16, and no later" {
  expect outcomes(small_team(bar: 7), "Dee:api/billing")[0].ends_with("Aug 16 alone > Aug 23")
  expect outcomes(small_team(bar: 8), "Dee:api/billing") == ["too_late"]
  expect outcomes(small_team(away: [("Dee", :aug_2)], bar: 8), "Dee:api/billing") == ["too_late"]
}

test "a hold gives the first reason that applies" {
  away = Week.all.flat_map(week => [(Text("Ana"), week), (Text("Cy"), week)])
  expect outcomes(small_team(away: away, limit: 0), "Ana:api/auth Cy:api/auth Dee:api/auth")
    == ["can_review", "too_late", "over_limit"]
}

test "older entries use up the limit first, and one that's on hold uses none of it" {
  plan = "Cy:api/billing Cy:web/app Cy:api/auth"
  expect outcomes(small_team(limit: 4), plan)
    == ["Jul 5 alone, Jul 12 alone > Jul 19", "over_limit", "Jul 5 Ben > Jul 12"]
  expect outcomes(small_team(limit: 3), plan)[1..] == ["over_limit", "over_limit"]
}

test "teaching adds nothing to a workload" {
  expect outcomes(small_team(limit: 5), "Dee:api/auth Ben:api/billing")[1]
    == "Jul 5 alone, Jul 12 alone > Jul 19"
}

test "a repeat, a stranger, a parent and a missing folder are left out" {
  expect outcomes(small_team(), "Zed:api/auth Cy:api Cy:docs Cy:api/auth Cy:api/auth")
    == ["Jul 5 Ben > Jul 12"]
}

test "learners count from the week when they're ready, with the most familiar first" {
  courses = small_team().work_out(entries("Dee:api/auth Cy:api/auth Ana:api/auth Cy:web/app"))
  expect [Week.jul_5, :jul_12, :jul_19].map(
    week => ready_learners(courses, Folder("api/auth"), week)
  ) == [[], ["Cy"], ["Cy", "Dee"]]
}
