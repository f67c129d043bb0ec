import ./samples { at, plan_of }

fn told(times: Str) -> Text {
  night = Night([:scones, :muffins, :scones], at("4:30"), bowls: 1, shelves: 1)
  var plan = plan_of(times)
  plan.grow_to(night.jobs.size, none)
  referee.clashes(night, plan).map(found => clash(night, plan, found)).join("\n")
}

test "mistimed jobs" {
  expect told("4:29") == """
    Nobody's in: A1 (mix the scones) starts at 4:29, and the bakers come at 4:30.
    Cold by six: A1 (mix the scones) starts at 4:29. With the steps that follow, it can't start before 4:30.
    """
  expect told("5:00 5:14")
    == "Too soon: A1 (mix the scones) ends at 5:10, then needs 5 min to rest. A2 can't start before 5:15."
  expect told("- 5:20 5:30")
    == "Too soon: A2 (cut the scones) ends at 5:35. A3 can't start before 5:35."
  expect told("5:00 5:26") == """
    Spoiled: after A1 (mix the scones), the limit is 15 min to rest, but A2 leaves it for 16 min, until 5:26.
    Not ready: A2 (cut the scones) starts at 5:26. With the steps that follow, it can't start after 5:25.
    """
  expect told("- - 5:50")
    == "Not ready: A3 (bake the scones) ends at 6:05, then needs 5 min to cool. The shop opens at 6:00."
  expect told("- - 5:00")
    == "Cold by six: after A3 (bake the scones), the limit is 25 min to cool, but it's 45 min until opening."
}

test "overlaps" {
  expect told("- 5:00 - - 5:00 - - 5:05")
    == "No baker: from 5:05 to 5:10, A2, B2 and C2 each need one, and the kitchen has 2."
  expect told("5:00 - - 5:10") == """
    Not ready: B1 (mix the muffins) starts at 5:10. With the steps that follow, it can't start after 5:05.
    No bowl: from 5:10 to 5:15, A1 and B1 each need one, and the kitchen has 1.
    """
  expect told("- - 5:30 - - 5:20") == """
    No shelf: from 5:30 to 5:40, A3 and B3 each need one, and the kitchen has 1.
    Two heats: from 5:30 to 5:40, A3 needs 220 and B3 needs 180.
    """
}

test "a dead end" {
  night = Night([:scones, :scones], at("4:00"), bowls: 1, shelves: 1)
  expect dead_end(night, plan_of("4:40 5:00 - - 4:00 5:20"), DeadEnd {
    job: 5,
    rivals: [0, 1],
    others: [4],
  })
    == "Dead end: no working schedule has B3 at 5:20 along with A1 at 4:40 and A2 at 5:00. What follows also moves B2."
}
