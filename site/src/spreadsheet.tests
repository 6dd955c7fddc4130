import ./rules/seeds { Seed }

// The cells under a heading. No generated name has a comma or a quote.
fn column(sheet: [List<Text>], heading: Str) -> List<Text> {
  index = sheet[0].find_where(it => it == heading) else panic("there's no {heading}")
  sheet[1..].map(row => row[index])
}

fn figures(sheet: [List<Text>], heading: Str) -> List<Int> {
  column(sheet, heading).map(cell => cell.replace(".", "").to_int() else panic("not a figure"))
}

fn read_back(first_day: time.Date, run: Forecast) -> List<List<Text>> {
  hourly_csv(first_day, run).lines().map(line => line.split(',').list().map(cell => "{cell}"))
}

test "each place's columns are its own, and a warning is a reading above the threshold" (
  seed: Seed,
) {
  grown = seed.plan()
  run = Forecast(grown)
  sheet = read_back(grown.first_day, run)
  for at in run.stations {
    readings = figures(sheet, "{at.place.name} flow (m3/s)")
    expect readings == at.flow.map(volume => (volume + 180) / 360)
    if at.place.kind is :town(threshold) {
      for hour, cell in column(sheet, "{at.place.name} warning") {
        expect cell == if readings[hour] > threshold * 10 { "yes" } else { "no" }
      }
    }

    if at.place.kind is :dam(_) {
      expect figures(sheet, "{at.place.name} stored (m3)") == at.operation.stored[1..]
    }
  }
}

test "every row accounts for all the water" (seed: Seed) {
  grown = seed.plan()
  run = Forecast(grown)
  sheet = read_back(grown.first_day, run)
  headings = sheet[0].filter(it => it.ends_with("(m3)"))
  parts = headings.map(heading => figures(sheet, heading))
  var water = run.account(0).at_start
  for hour in 0..hours {
    water += grown.river.places.sum(place => place.hourly_inflow()[hour])
    expect parts.sum(part => part[hour]) == water
  }
}
