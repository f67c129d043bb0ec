import ./samples { saved_game }

test "a saved game reads back" {
  found = decode(saved_game) else panic("the sample was refused")
  expect found.night == 2 and found.stars == Map.of_pairs([(1, 3), (3, 2)])
  expect found.attempts.get(2) == Attempt { dropped: Set.of([0]), plan: [307, none, none] }
  expect found.encode() == saved_game
}

test "an empty file is a new game, and one that's cut short anywhere else is refused" {
  expect decode("") == Progress {}
  for size in 1..saved_game.size { expect decode(saved_game[..size]) is none }
}

test "other files are refused" {
  expect decode(
    each("flour\neggs\n", "\n", "\{}\n", "[]\n", saved_game + "\n", saved_game + saved_game)
  ) is none
  expect decode("[".repeat(1_000_000)) is none
}

test "what no play could have saved is refused" {
  (right, wrong) = each(
    (`"night":2`, `"night":0`),
    (`"night":2`, `"night":2,"night":2`),
    (`"night":2`, `"night":2,"flour":1`),
    ("307", "361"),
    ("307", "-1"),
    ("307,null,null", "307,null"),
    ("307,null,null", "307,null,null,null,null,null"),  // times for a dropped order
    (`"dropped":[0]`, `"dropped":[0,0]`),
    (`[0],"plan":[307`, `[2],"plan":[null,null,null,307`),  // no such order
    (`[0],"plan":[307,null,null]`, `[0,1],"plan":[]`),      // no order kept
    (`[2,{"dropped":[0]`, `[4,{"dropped":[0,1,2]`),
    (`[0],"plan":[307`, `[],"plan":[null,null,null,null`),  // nothing to keep
    ("[1,3]", "[1,2]"),                                     // Night 1 has no order to drop.
    ("[1,3]", "[2,1]"),
    ("[1,3]", "[1,0]"),
    ("[1,3]", "[1,4]"),
    ("[1,3]", "[3,2]"),    // a night twice
    ("[3,2],", "[3,1],"),  // fewer stars than the schedule that's there earns
    ("[3,2],", ""),
  )
  expect saved_game.count(right) == 1
  expect decode(saved_game.replace(right, wrong)) is none
}
