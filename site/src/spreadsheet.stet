// The forecast as CSV, with a row for each hour.
import csv
import time
import zone
import ./rules/forecast { Forecast }
import ./rules/units { Hour, hours, tenths }

pub fn hourly_csv(first_day: time.Date, outcome: Forecast) -> Text {
  var sheet = csv.Writer.for_people(',')
  for hour in 0..hours {
    row = cells(first_day, outcome, hour)
    if hour == 0 { sheet.write_row(row.map(cell => cell.0)) }
    sheet.write_row(row.map(cell => cell.1))
  }

  sheet.take_text()
}

// Each cell comes with its column's heading.
fn cells(first_day: time.Date, outcome: Forecast, hour: Hour) -> List<(Text, Text)> {
  var row = List<(Text, Text)>()
  row.push(("Hour from", zone.format("%Y-%m-%d %H:00", first_day.start_of_day() + 1h * hour)))
  for at in outcome.stations {
    reading = tenths(at.flow[hour])
    row.push(("{at.place.name} flow (m3/s)", "{reading / 10}.{reading % 10}"))
    match at.place.kind {
      :dam(_) => row.push(("{at.place.name} stored (m3)", "{at.operation.stored[hour + 1]}"))
      :town(_) =>
        row.push(("{at.place.name} warning", if at.is_above(hour) { "yes" } else { "no" }))
      :gauge => {}
    }
  }

  account = outcome.account(hour)
  row.push(("In transit (m3)", "{account.in_transit}"))
  row.push(("Past the last gauge (m3)", "{account.gone}"))
  row
}
