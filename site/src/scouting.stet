// Tries the selected release at every start in the week, a few at a time between frames.
import ./rules/outlook { Outlook, Trial }
import ./rules/plan { Plan, Release }
import ./rules/units { hours }
import ./selecting
import ./session

// The release is moved to hour 0 here, so that sliding it doesn't start the search again.
pub data Question { within: Plan, release: Release }

var answer: (Question, List<Outlook>)? = none

live question: Question? = selecting.release.map(selected => {
  release = Release { ..selected, start: 0 }
  Question { within: session.shown.with_release(release), release }
})

// This is none until the search has caught up with the plan.
pub live by_start: List<Outlook>? = if @answer is some((asked, found)) and @question == asked {
  found
} else {
  none
}

task search {
  restart on @question

  asked = @question else return
  await sleep(150ms)
  trial = Trial(asked.within, asked.release)
  var found = List<Outlook>()
  var last_rest = Clock.monotonic()
  for start in 0..=hours - asked.release.length {
    found.push(trial.outlook_for(start))
    if Clock.monotonic() - last_rest > 10ms {
      _ = await Window.next_frame()
      last_rest = Clock.monotonic()
    }
  }

  @answer = (asked, found)
}
