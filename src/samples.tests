// Helpers that several modules' tests share.
import ./clock
import ./night { Plan }

// Night 2 has the muffins dropped and B1 at 5:07. Night 3 was won, and its scones are dropped now.
pub const saved_game = `{"night":2,"attempts":[[2,{"dropped":[0],"plan":[307,null,null]}],[3,{"dropped":[2],"plan":[225,270,310,270,310,335]}]],"stars":[[3,2],[1,3]]}`
  + "\n"

// Reads a plan such as "4:00 - 5:10", where a dash is a job with no time.
pub fn plan_of(times: Str) -> Plan {
  times.words().map(word => if word == "-" { none } else { at(word) })
}

pub fn at(time: Str) -> clock.Minute { clock.parse(time) else panic("a test has a bad time") }
