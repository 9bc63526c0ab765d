// A runner's record at a trick, and what her retries are expected to cost.
import ./times { Millis }

type Tries = Int where 0 <= it <= 1_000_000

pub data Rate { landed: Tries, attempts: Tries } where 1 <= attempts and landed <= attempts

// Reads a record such as 14/20, or a whole percentage such as 70%.
pub fn parse(text: Str) -> Rate? {
  (first, second) = if text.strip_suffix("%") is some(percent) {
    (percent, some("100"))
  } else {
    text.cut('/')
  }

  landed = try Tries.of(try first.parse_digits(10))
  attempts = try Tries.of(try (try second).parse_digits(10))
  if attempts == 0 or landed > attempts { return none }
  Rate { landed, attempts }
}

// Returns the time that she can expect to lose before she lands the trick once, if each miss costs
// `miss`. It's none for a trick that she has never landed.
pub fn Rate.retry_time(self, miss: Millis) -> Size? {
  claim (result is none) == (@landed == 0)

  // Charged for each landing in her record, it comes to the time that the record's misses took, to
  // within half a millisecond a landing.
  claim if result is some(time) {
    -@landed <= 2 * (time * @landed - miss * (@attempts - @landed)) <= @landed
  }

  if @landed == 0 { return none }
  (miss * (@attempts - @landed) + @landed / 2) / @landed
}

// Practice never makes a trick cost more.
pub proof fn landing_more_never_costs_more(before: Rate, after: Rate, miss: Millis) {
  require after.attempts == before.attempts, after.landed >= before.landed
  claim if before.retry_time(miss) is some(was) {
    after.retry_time(miss) is some(now) and now <= was
  }
}

// Writes the rate as a whole percentage. Only a perfect record is 100%, and only an empty one 0%.
pub fn Rate.percent_text(self) -> Text {
  percent = (@landed * 100 + @attempts / 2) / @attempts
  if percent == 0 and @landed > 0 { return "<1%" }
  if percent == 100 and @landed < @attempts { return ">99%" }
  "{percent}%"
}
