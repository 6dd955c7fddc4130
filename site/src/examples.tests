import json
import ./rules/fixtures { days_later, monday }
import ./rules/forecast { Forecast }
import ./rules/rerouting { with_new_place, without_place }
import ./rules/warning { spells_above }
import ./words

fn flooded(of: Plan) -> List<Text> {
  Forecast(of).stations
    .filter(
      it => it.place.kind is :town(threshold) and not spells_above(it.flow, threshold).is_empty()
    )
    .map(it => "{it.place.name}")
}

test "the two dams' releases are harmless alone, and flood one town together" {
  both = two_dams(monday)
  expect flooded(both) == ["Kingsbridge"]
  for release in both.releases {
    expect flooded(Plan { ..both, releases: [release] }).is_empty()
  }
}

fn last_peak(of: Plan) -> Text {
  words.flow(Forecast(of).gone.max() else panic("a week has hours"))
}

test "a gauge below Kingsbridge hardly changes Saltmarsh's peak, and removing it undoes that" {
  example = two_dams(monday)
  (gauged, id) = with_new_place(example, :gauge, :below, example.river.places[3].id)
  expect last_peak(example) == "356.0 m³/s"
  expect last_peak(gauged) == "354.6 m³/s"
  expect gauged.river.places[3..5].all(it => it.stretch == Stretch { travel: 8, smoothing: 7 })
  expect without_place(gauged, id) == example
}

test "the first example's file is no more than a tenth larger after 400 days than after 40" {
  after_40 = days_later(two_dams(monday), 40)
  expect json.encode(days_later(after_40, 360)).size * 10 <= json.encode(after_40).size * 11
}
