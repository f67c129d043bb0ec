// Helpers that several modules' tests share.
import ./clock
import ./night { Plan }

// Reads a plan such as "4:00 - 5:10", where a dash is a job with no time.
pub fn plan_of(times: Str) -> Plan {
  times.words().map(word => if word == "-" { none } else { at(word) })
}

pub fn at(time: Str) -> clock.Minute { clock.parse(time) else panic("a test has a bad time") }
