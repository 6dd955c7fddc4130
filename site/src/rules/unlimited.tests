// A plan with no limits gives the answers that it gave before dams could have them.
import codec
import json
import sha256 { Sha256 }
import ./fixtures { days_later }
import ./forecast { Forecast }
import ./outlook { Trial }
import ./plan { Plan }
import ./seeds { Seed }

fn add_answers(edit answers: Sha256, of: Plan) {
  // The digest shows that this is the very file that an older page wrote.
  file = json.encode(of)
  answers.add(file)
  expect json.try_decode<Plan>(file) == of
  for at in Forecast(of).stations {
    answers.add(json.encode([at.operation.stored, at.delivery.in_transit]))
    answers.add(json.encode([at.operation.released, at.operation.spilled]))
    answers.add(json.encode(at.layers.map(it => it.volumes)))
  }

  for release in of.releases.filter(it => it.has_block()) {
    answers.add("{Int(Trial(of, release).outlook_for(release.start))}")
  }
}

// The digest was taken before there were limits. It also changes if the seeds grow other rivers.
test "a hundred generated plans, and their next days, keep their files, water and ratings" {
  set_time_limit(180s)
  var answers = Sha256()
  for number in 0..100 {
    grown = Seed { number: u64(number) }.plan()
    add_answers(edit answers, grown)
    add_answers(edit answers, days_later(grown, 1))
  }

  expect codec.hex(answers.digest())
    == "87fce5c8b99cd71325bbd16301f80740b034feb0450b1d64b1a2e2632bf51ceb"
}
