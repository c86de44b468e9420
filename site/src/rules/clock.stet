// Times of day, as a clerk writes them and as the minutes print them.

pub const minutes_a_day = 24 * 60

pub type TimeOfDay = Int where 0 <= it < minutes_a_day

// Minutes since midnight on the day of the meeting, so 00:10 the next morning is 1450.
pub type Minute = Int where -minutes_a_day <= it <= 2 * minutes_a_day

// A note that was added late may be this much earlier than the first one that was written.
const longest_look_back = 4 * 60

// Reads "18:05", "18.05" or "6:05pm".
pub fn read_time(word: Str) -> TimeOfDay? {
  lower = word.lower_ascii().replace(".", ":")
  (hours, some(rest)) = lower.cut(':') else return none
  hour = try hours.parse_digits(10)
  minute = try (try rest.slice(0, 2)).parse_digits(10)
  if hour > 23 or minute > 59 { return none }

  hour_of_day = match rest[2..] {
    "" => hour
    "am" if 1 <= hour <= 12 => hour % 12
    "pm" if 1 <= hour <= 12 => hour % 12 + 12
    else => return none
  }

  TimeOfDay.of(Int(hour_of_day) * 60 + Int(minute))
}

// Decides which day a time falls on. It goes by the first note and not the previous one, so that
// one mistyped time can't move all the rest to another day.
pub fn place_in_meeting(time: TimeOfDay, first: TimeOfDay) -> Minute {
  claim result.floor_mod(minutes_a_day) == time
  claim first - longest_look_back <= result < first - longest_look_back + minutes_a_day

  earliest = first - longest_look_back
  earliest + (time - earliest).floor_mod(minutes_a_day)
}

pub fn time_text(minute: Int) -> Text {
  time = minute.floor_mod(minutes_a_day)
  "{(time / 60).zero_pad(2)}:{(time % 60).zero_pad(2)}"
}

// The short form, for labels and tables.
pub fn duration_text(minutes: Int) -> Text {
  if minutes < 60 { return "{minutes} min" }
  if minutes % 60 == 0 { "{minutes / 60} h" } else { "{minutes / 60} h {minutes % 60} min" }
}

// A stretch of the meeting. One that begins and ends in the same minute has no length.
pub data Span { from: Minute, to: Minute }

pub fn Span.minutes(self) -> Int { @to - @from }

pub fn Span.in_words(self) -> Text {
  if @from == @to { return "at {time_text(@from)}" }
  "from {time_text(@from)} to {time_text(@to)}"
}
