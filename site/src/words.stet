// How figures and times are written on the page.
import time
import zone
import ./rules/plan { ReleaseId }
import ./rules/units { hours, hours_per_day, tenths }

pub const week_too_late = "A week can't begin after 24 December 9999."

pub fn reading(in_tenths: Int) -> Text { "{(in_tenths / 10).with_commas()}.{in_tenths % 10}" }

// An hour's water, as a flow.
pub fn flow(in_an_hour: Int) -> Text { "{reading(tenths(in_an_hour))} m³/s" }

pub fn volume(cubic_meters: Int) -> Text { "{cubic_meters.with_commas()} m³" }

// This says 0% or 100% only when that's exactly so.
pub fn percent(part: Int, whole: Int) -> Text {
  if part == 0 { return "0%" }
  if part == whole { return "100%" }
  match (part * 200 + whole) / (whole * 2) {
    0 => "<1%"
    100 => ">99%"
    rounded => "{rounded}%"
  }
}

pub fn shortened(name: Str, most: Int) -> Text {
  if name.char_count() <= most { return name }
  var kept = ""
  for character in name.chars {
    if kept.char_count() < most - 1 { kept.push_char(character) }
  }

  "{kept.trim()}…"
}

pub fn letter(id: ReleaseId) -> Text { "{Char(u8(65 + id))}" }

fn formatted(pattern: Str, first_day: time.Date, elapsed: Int) -> Text {
  zone.format(pattern, first_day.start_of_day() + 1h * elapsed)
}

pub fn day(first_day: time.Date, index: Int) -> Text {
  formatted("%a %-d %b", first_day, index * hours_per_day)
}

pub fn weekday(first_day: time.Date, index: Int) -> Text {
  formatted("%a", first_day, index * hours_per_day)
}

// A weekday names just one day of the week, so a time outside it has to be told apart.
pub fn clock(first_day: time.Date, elapsed: Int) -> Text {
  if elapsed == hours { return formatted("%a 24:00", first_day, hours - 1) }
  formatted(if elapsed < 0 { "%-d %b %H:00" } else { "%a %H:00" }, first_day, elapsed)
}

pub fn span(first_day: time.Date, start: Int, end: Int) -> Text {
  if start.floor_div(hours_per_day) == (end - 1).floor_div(hours_per_day) {
    "{clock(first_day, start)}–{((end - 1).floor_mod(hours_per_day) + 1).zero_pad(2)}:00"
  } else {
    "{clock(first_day, start)} – {clock(first_day, end)}"
  }
}
