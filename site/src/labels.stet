// How days, times and temperatures are written.
import time
import ./limits { Degrees }
import ./refill { Day }

const weekdays: [Str; 7] = ["Mon", "Tue", "Wed", "Thu", "Fri", "Sat", "Sun"]

pub fn date_of(day: Day) -> time.Date { time.Date.from_day_number(day) }

pub fn weekday(day: Day) -> Str { weekdays[date_of(day).weekday() - 1] }

pub fn day_and_month(day: Day) -> Text {
  date = date_of(day)
  "{date.day} {time.month_names[date.month - 1].first_bytes(3)}"
}

pub fn full_day(day: Day) -> Text { "{weekday(day)} {day_and_month(day)}" }

pub fn day_with_year(day: Day) -> Text { "{full_day(day)} {date_of(day).year}" }

pub fn days_ahead(days: Int) -> Text {
  if days == 1 { "tomorrow" } else { "in {days} days" }
}

pub fn contents(row: [Day?]) -> Text {
  var parts = List<Text>(), count = 0
  for coil, held in row {
    count += 1
    is_last = coil + 1 == row.size
    if not is_last and row[coil + 1] == held { continue }
    if held is some(day) {
      parts.push("{count} × {day_and_month(day)}")
    } else if not is_last {
      parts.push("{count} empty")
    }

    count = 0
  }

  if parts.is_empty() { "Empty" } else { parts.join(", ") }
}

pub fn minutes(seconds: Int) -> Text { "{seconds / 60}:{(seconds % 60).zero_pad(2)}" }

pub fn stopwatch(ms: Int) -> Text { minutes(ms / 1000) }

// A countdown rounds up, so that it shows 0:00 only when it's over.
pub fn countdown(ms: Int) -> Text { minutes(ms.ceil_div(1000)) }

pub fn celsius(degrees: Degrees) -> Text { "{degrees} °C" }

expect full_day(20_826) == "Fri 8 Jan"
expect stopwatch(59_999) == "0:59" and stopwatch(605_000) == "10:05"
expect countdown(1) == "0:01" and countdown(0) == "0:00"
expect celsius(-0.5) == "-0.5 °C" and celsius(5.0) == "5.0 °C"
expect contents([0, 0, 1]) == "2 × 1 Jan, 1 × 2 Jan" and contents([]) == "Empty"
expect contents([none, none, 0, none]) == "2 empty, 1 × 1 Jan" and contents([none, none]) == "Empty"
