// Times as speedrunners write them, such as 4.5 or 1:02.250. They're whole milliseconds inside, so
// that they add up exactly.

const day = 24 * 60 * 60 * 1000

// A time that a map gives.
pub type Millis = Int where 0 <= it <= day

// Reads SECONDS, MINUTES:SECONDS or HOURS:MINUTES:SECONDS, with up to three decimals.
pub fn parse(text: Str) -> Millis? {
  (whole, fraction) = text.cut('.')
  parts = whole.split(':').list()
  if parts.size > 3 { return none }

  var seconds = 0
  for index, part in parts {
    number = try part.parse_digits(10)
    if number > day or (index > 0 and (part.size != 2 or number >= 60)) { return none }
    seconds = seconds * 60 + number
  }

  decimals = fraction else "0"
  if not 1 <= decimals.size <= 3 { return none }
  Millis.of(seconds * 1000 + (try decimals.pad_end(3, '0').parse_digits(10)))
}

// Writes a time as a timer shows it: 0:04.500, or 1:02:03.000 from an hour on.
pub fn format(millis: Int) -> Text {
  require millis >= 0

  seconds = millis / 1000
  minutes = seconds / 60
  ending = "{(seconds % 60).zero_pad(2)}.{(millis % 1000).zero_pad(3)}"
  if minutes < 60 { return "{minutes}:{ending}" }
  "{minutes / 60}:{(minutes % 60).zero_pad(2)}:{ending}"
}
