import ./rules/fixtures { monday }
import ./rules/forecast { Forecast }
import ./rules/warning { spells_above }

fn flooded(of: Plan) -> List<Text> {
  Forecast(of).stations
    .filter(
      it => it.place.kind is :town(threshold) and not spells_above(it.flow, threshold).is_empty()
    )
    .map(it => "{it.place.name}")
}

test "the two dams' releases are harmless alone, and flood one town together" {
  both = two_dams(monday)
  expect flooded(both) == ["Kingsbridge"]
  for release in both.releases {
    expect flooded(Plan { ..both, releases: [release] }).is_empty()
  }
}
