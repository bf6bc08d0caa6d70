// Figures and dates as they're written on a statement. They don't follow the device's language, so
// that the base's copy and the skipper's read the same.
import time
import ./money { Euros }
import ./survey { Eighths }

const months: List<Text> = [
  "Jan", "Feb", "Mar", "Apr", "May", "Jun", "Jul", "Aug", "Sep", "Oct", "Nov", "Dec",
]

pub fn euros(amount: Euros) -> Text {
  require amount >= 0

  "€{(amount.units / 100).with_commas()}.{(amount.units % 100).zero_pad(2)}"
}

pub fn short_date(day: time.Date) -> Text { "{day.day} {months[day.month - 1]}" }

pub fn full_date(day: time.Date) -> Text { "{short_date(day)} {day.year}" }

pub fn age(in_months: Size) -> Text {
  years = (in_months / 12).with_noun("year", "years")
  rest = (in_months % 12).with_noun("month", "months")
  if in_months < 12 { rest } else if in_months % 12 == 0 { years } else { "{years} {rest}" }
}

pub fn not_found(count: Int) -> Text { count.with_noun("wasn't found", "weren't found") }

pub table level(eighths: Eighths) -> Str {
  0    => "Empty"
  1    => "⅛"
  2    => "¼"
  3    => "⅜"
  4    => "½"
  5    => "⅝"
  6    => "¾"
  7    => "⅞"
  else => "Full"
}

expect [euros(0), euros(0.05), euros(1234.50)] == ["€0.00", "€0.05", "€1,234.50"]
expect [1, 12, 26].map(age) == ["1 month", "1 year", "2 years 2 months"]
