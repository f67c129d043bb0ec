import ./samples { at, plan_of, scones }

fn span(from: Str, until: Str) -> Span { Span { from: at(from), until: at(until) } }

test "waits at either limit, or at odd minutes, are accepted" {
  expect accepts(scones(1), plan_of(each("5:10 5:25 5:40", "4:30 4:55 5:20", "4:53 5:11 5:29")))
}

test "a plan with a gap has no clash, but isn't accepted" {
  expect clashes(scones(1), plan_of("5:10 - 5:40")) == []
  expect not accepts(scones(1), plan_of("5:10 - 5:40"))
}

test "a minute outside any limit is a clash" {
  night = scones(1)
  expect clashes(night, plan_of("4:29 - -"))
    == [:before_arrival(0), :misfit(0, :long_before_opening, at("4:30"))]
  expect clashes(night, plan_of("5:00 5:14 -")) == [:short_wait(0, 4)]
  expect clashes(night, plan_of("5:00 5:26 -"))
    == [:long_wait(0, 16), :misfit(1, :near_opening, at("5:25"))]
  expect clashes(night, plan_of("- - 5:41")) == [:short_wait(2, 4)]
  expect clashes(night, plan_of("- - 5:19")) == [:long_wait(2, 26)]
}

test "steps out of order, and baking after six, are clashes" {
  expect clashes(scones(1), plan_of("5:00 4:40 -"))
    == [:short_wait(0, -30), :misfit(1, :long_before_opening, at("4:55"))]
  expect clashes(scones(1), plan_of("- - 6:00")) == [:short_wait(2, -15)]
}

test "two bakers can do two jobs at once, but not three" {
  expect clashes(scones(3), plan_of("5:00 - - - 5:00 - - 5:10 -")) == []
  expect clashes(scones(3), plan_of("5:00 - - - 5:00 - - 5:07 -"))
    == [:overlap(:too_few(:baker), [0, 4, 7], span("5:07", "5:10"))]
}

test "a bowl is in use until its dough's next job, or for the shortest wait" {
  night = scones(2, bowls: 1)
  expect clashes(night, plan_of("4:30 - - 4:45 - -")) == []
  expect clashes(night, plan_of("4:30 4:50 - 4:45 - -")) == [
    :misfit(1, :long_before_opening, at("4:55")),
    :overlap(:too_few(:bowl), [0, 3], span("4:45", "4:50")),
  ]
}

test "trays share the oven while there are shelves" {
  plan = plan_of("- - 5:20 - - 5:34")
  expect clashes(scones(2, shelves: 2), plan) == []
  expect clashes(scones(2, shelves: 1), plan)
    == [:overlap(:too_few(:shelf), [2, 5], span("5:34", "5:35"))]
}

test "trays at different heats can follow each other, but not share" {
  night = Night([:muffins, :scones], at("4:00"), bowls: 2, shelves: 2)
  expect clashes(night, plan_of("- - 5:10 - - 5:30")) == []
  expect clashes(night, plan_of("- - 5:10 - - 5:25"))
    == [:overlap(:two_heats, [2, 5], span("5:25", "5:30"))]
}

test "an overlap is found, and timed in full, even after six" {
  expect clashes(scones(3), plan_of("- 6:00 - - 6:00 - - 5:50 -")) == [
    :misfit(1, :near_opening, at("5:25")),
    :misfit(4, :near_opening, at("5:25")),
    :misfit(7, :near_opening, at("5:25")),
    :overlap(:too_few(:baker), [1, 4, 7], Span { from: 360, until: 365 }),
  ]
  expect clashes(scones(2, bowls: 1), plan_of("5:55 - - 5:55 - -")) == [
    :misfit(0, :near_opening, at("5:10")),
    :misfit(3, :near_opening, at("5:10")),
    :overlap(:too_few(:bowl), [0, 3], Span { from: 355, until: 370 }),
  ]
}
