import ./puzzles { Puzzle }
import ./samples { at, plan_of }

fn Chain.jobs(self) -> List<Size> { @links.map(link => link.job) }

test "only the jobs that the plan leaves open are delayed" {
  night = Night([:scones], at("4:00"), bowls: 1, shelves: 1)
  expect tighten(night, plan_of("- 5:05 -"), plan_of("4:40 5:05 5:20")) == plan_of("4:50 5:05 5:30")
}

test "a chain runs through recipes and the oven to the opening, or to a placed job" {
  night = Puzzle(2).night
  schedule = plan_of("4:55 5:10 5:20 5:10 5:25 5:40")
  chain = follow(night, night.blank_plan(), schedule, 0)
  expect chain.jobs() == [0, 1, 2, 5] and chain.end == :opening
  expect chain.links[2].clash is :overlap(:two_heats, _, _)
  expect follow(night, plan_of("- - 5:20 - - -"), schedule, 0).end == :placed(2)
}

test "a chain runs back to a dough that would spoil" {
  night = Night([:scones], at("4:00"), bowls: 1, shelves: 1)
  chain = follow(night, plan_of("4:40 - -"), plan_of("4:40 5:05 5:30"), 2)
  expect chain.jobs() == [2, 1] and chain.end == :placed(0)
}
