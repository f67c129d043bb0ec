// Times of night, as minutes since midnight.

pub const opening = 6 * 60

pub type Minute = Int where 0 <= it <= opening

// This takes any time after midnight, since a badly placed job can end after opening.
pub fn format(minute: Int) -> Text {
  require minute >= 0

  "{minute / 60}:{(minute % 60).zero_pad(2)}"
}

// Reads a time from midnight to opening, written as 3:05, 03:05, 3.05 or 305.
pub fn parse(word: Str) -> Minute? {
  digits = match word.bytes {
    [.., ':' | '.', _, _] => concat([word.bytes[..word.size - 3], word.bytes[word.size - 2..]])
    else => copy word.bytes
  }

  if digits.size is not 3 | 4 { return none }
  number = try digits.parse_digits(10)
  if number % 100 >= 60 { return none }
  Minute.of(number / 100 * 60 + number % 100)
}

expect format(185) == "3:05"
expect parse(each("3:05", "03:05", "3.05", "305", "0305")) == 185

expect parse(each("", "3", ":05", "3:5", "3:60", "6:01", "-3:05", "3::05", "é:05", "003:05"))
  is none

test "every time reads back" {
  for minute in 0..=opening { expect parse(format(minute)) == minute }
}
