// Times of day, to the minute.

pub const day_minutes = 24 * 60

// Minutes since the midnight that starts the day.
pub type Minute = Int where 0 <= it <= day_minutes

// Reads a time such as "7:05" or "07:05". The midnight that ends the day is "24:00".
pub fn parse(text: Str) -> Minute? {
  (hour_digits, some(minute_digits)) = text.cut(':') else return none
  if hour_digits.size > 2 or minute_digits.size != 2 { return none }
  hours = try hour_digits.parse_digits(10)
  minutes = try minute_digits.parse_digits(10)
  if hours > 24 or minutes > 59 { return none }
  Minute.of(Int(hours) * 60 + Int(minutes))
}

pub fn format(time: Minute) -> Text { "{(time / 60).zero_pad(2)}:{(time % 60).zero_pad(2)}" }

test parse {
  "00:00"  => 0
  "7:05"   => 425
  "24:00"  => 1440
  "24:01"  => none
  "07:60"  => none
  "7:5"    => none
  "-1:00"  => none
  ":30"    => none
  "007:00" => none
  "0700"   => none
}

test "every time reads back as it's printed" {
  for time in 0..=1440 { expect parse(format(time)) == time }
}
