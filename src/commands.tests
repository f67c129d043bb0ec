import ./samples { at, plan_after, plan_of }

fn two_orders() -> Night { Night([:muffins, :scones], at("4:30"), bowls: 1, shelves: 1) }

fn refusal(line: Str) -> Text {
  _ = plan_after(two_orders(), line) catch e { return e.reason }
  panic("the line was accepted")
}

test "jobs are placed, moved and cleared" {
  expect plan_after(two_orders(), "a2 5:07") == plan_of("- 5:07 - - - -")
  expect plan_after(two_orders(), "  A1 500, B3 5.40 ") == plan_of("5:00 - - - - 5:40")
  expect plan_after(two_orders(), "A1 5:00 A1 +7 A1 -2") == plan_of("5:05 - - - - -")
  expect after(two_orders(), plan_after(two_orders(), "A 5:00 B 5:00"), [
    Move { jobs: [1, 3], change: :clear },
  ]) == plan_of("5:00 - 5:25 - 5:15 5:30")
  expect parse(two_orders(), "clear a2 b")
    == :moves([Move { jobs: [1], change: :clear }, Move { jobs: [3, 4, 5], change: :clear }])
}

test "an order is placed with its shortest waits, and moves as one" {
  expect plan_after(two_orders(), "B 5:00") == plan_of("- - - 5:00 5:15 5:30")
  expect plan_after(two_orders(), "B1 5:00 B3 5:40 B -10") == plan_of("- - - 4:50 - 5:30")
}

test "words" {
  expect parse(two_orders(), "UNDO") == :simple(:undo)
  expect parse(two_orders(), "") == :simple(:chart)
  expect parse(two_orders(), "night 12") == :go_to(12)
}

test "a mistake is named" {
  expect refusal("C1 5:00")
    == "\"c1\" isn't one of tonight's jobs or orders. Type help to see the commands."
  expect refusal("a1") == "Give it a time, as in A1 4:30."
  expect refusal("A1 7:00") == "\"7:00\" isn't a time from 0:00 to 6:00."
  expect refusal("A1 +x") == "\"+x\" isn't a number of minutes, such as +5."
  expect refusal("A1 +5") == "A1 has no time to move yet."
  expect refusal("A 5:40") == "A3 would start after 6:00."
  expect refusal("A1 5:00 A1 +9223372036854775807") == "A1 would start after 6:00."
  expect refusal("A1 5:00 A1 -9223372036854775808") == "A1 would start before midnight."
  expect refusal(each("night", "night 0", "night 1 2")) == "Give a night's number, as in night 3."
  expect refusal("undo 2") == "Type undo by itself."
  expect refusal("x".repeat(200)).starts_with("\"{"x".repeat(24)}...\" isn't")
  expect not refusal("\u{1b}[2J").has(0x1b)
}

fn four_orders(dropped: [Size]) -> Night {
  Night([:muffins, :scones, :buns, :rye], at("4:00"), 1, 1, Set.of(dropped))
}

test "drop and restore take several letters, and leave an order that's already as asked" {
  expect parse(four_orders([]), "drop d, B") == :set_drops(Set.of([1, 3]))
  expect parse(four_orders([1, 3]), "drop b b D") == :set_drops(Set.of([1, 3]))
  expect parse(four_orders([1, 3]), "RESTORE A B") == :set_drops(Set.of([3]))
}

fn expect_refusal(night: Night, line: Str, reason: Str) {
  _ = parse(night, line) catch e {
    expect e.reason == reason
    return
  }

  panic("the line was accepted")
}

test "drop and restore need tonight's letters, whatever else is wrong" {
  verb = each("drop", "restore")
  line = "{verb} {each("", "E", "A1", "AB", "B Z", "A B C 5:00")}"
  expect_refusal(four_orders([]), line, "Give an order's letter, as in {verb} A.")
}

test "two orders can be dropped at most, and one has to stay" {
  too_many = "You can drop two orders at most, and must keep one."
  expect_refusal(four_orders([]), "drop A B C", too_many)
  expect_refusal(four_orders([1]), "drop A D", too_many)
  expect_refusal(two_orders(), "drop A B", too_many)
  expect_refusal(Night([:scones], at("4:00"), bowls: 1, shelves: 1), "drop A", too_many)
}

test "a hint takes one job, in either case" {
  expect parse(four_orders([]), "hint") == :simple(:hint)
  expect parse(four_orders([]), each("hint C4", " HINT  c4, ")) == :hint_about(9)
  expect parse(four_orders([1]), "hint C4") == :hint_about(6)
  expect_refusal(four_orders([2]), "hint c4", "C is dropped. Type restore C first.")
}

test "anything else after hint is refused, even if it names a dropped order" {
  rest = each("A", "A1 B1", "A1 A1", "E1", "A4", "A1 4:55", "please", "C", "C5", "C1 A1", "A1 C1")
  expect_refusal(four_orders([2]), "hint {rest}", "Give one job, as in hint A1.")
}

test "a move or a clear can't name a dropped order or its job" {
  line = each("C 4:00", "c4 5:00", "C1 +5", "C", "A 4:00 C1 5:10", "clear c", "clear A C2")
  expect_refusal(four_orders([1, 2]), line, "C is dropped. Type restore C first.")
  expect_refusal(
    four_orders([1, 2]),
    "B4 5:00",
    "\"b4\" isn't one of tonight's jobs or orders. Type help to see the commands.",
  )
}
