// Calling full time for a whole kick-off at once.
import widgets/dialog
import ../../src/duty
import ../../src/match_day { MatchName }

// The screen follows other people's changes while the question is open, so this keeps what was
// asked.
data Question { kickoff: Moment, named: List<MatchName> }

var question: Question? = none

pub view FullTimeForAll(kickoff: Moment, ending_together: [MatchName]) {
  if not ending_together.is_empty() {
    <button on.click={@question = Question { kickoff, named: ending_together }}>
      "Full time for all"
    </button>
  }
}

// A question that a button asks is withdrawn if the button goes. This one has to outlast that, and
// even its screen, since the rest still finish when a match is passed over.
task ask {
  restart on @question

  Question { kickoff, named } = @question else return
  title = "Call full time for {named.map(it => it.name).join(", ")}?"
  detail = "Each plan is kept as it is now. Any match that you aren't on duty for stays open."
  if await dialog.confirm(title, detail, accept: "Call full time") {
    Server.duty.call_full_time_for_all(kickoff, named.map(it => it.id))
  }

  @question = none
}
