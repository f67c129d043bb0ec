// Helpers that several modules' tests share.
import io
import ./clock
import ./commands
import ./night { Night, Plan }

// Night 2 has the muffins dropped and B1 at 5:07. Night 3 was won, and its scones are dropped now.
pub const saved_game = `{"night":2,"attempts":[[2,{"dropped":[0],"plan":[307,null,null]}],[3,{"dropped":[2],"plan":[225,270,310,270,310,335]}]],"stars":[[3,2],[1,3]]}`
  + "\n"

pub fn at(time: Str) -> clock.Minute { clock.parse(time) else panic("a test has a bad time") }

// Reads a plan such as "4:00 - 5:10", where a dash is a job with no time.
pub fn plan_of(times: Str) -> Plan {
  times.words().map(word => if word == "-" { none } else { at(word) })
}

// The plan that a line of moves makes on an empty board.
pub fn plan_after(night: Night, line: Str) -> Plan {
  :moves(moves) = commands.parse(night, line) else panic("the line has no moves")
  commands.after(night, night.blank_plan(), moves)
}

// Scones are: mix 10, rest 5 to 15, cut 15, stand 0 to 10, bake 15 at 220, cool 5 to 25.
pub fn scones(batches: Size, bowls: Size = 3, shelves: Size = 3, arrival: Str = "4:30") -> Night {
  Night(List.filled(batches, :scones), at(arrival), bowls, shelves)
}

// Writes in place, as cp does, so that it's still the same file.
pub fn overwrite(path: Path, contents: [u8]) {
  file = io.open_to_write(path)
  file.resize(0)
  file.add(contents)
}
