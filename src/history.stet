// A worksheet's submissions and their decisions, as both the applicant and the inspectors see them.
import server/store
import ./state { UserName }
import ./worksheet { Outcome, Submission }

pub data ShownDecision { outcome: Outcome, note: Text, inspector: Text, decided_at: Moment }

// A round is one submission and its decision. Wherever there's a `rounds`, it's how many a
// worksheet has had, which is also the latest one's number.
pub data Round { key number: Int, note: Text, submitted_at: Moment, decision: ShownDecision? }

// It isn't given the whole State, so it can't show any other worksheet.
pub fn latest_first(names: store.Table<Text, UserName>, submissions: [Submission]) -> List<Round> {
  var shown = List<Round>()
  for i, submission in reverse submissions {
    decision = submission.decision.map(it => ShownDecision {
      outcome: it.outcome,
      note: it.note,
      inspector: names.get(it.inspector_id) else "",
      decided_at: it.decided_at,
    })

    shown.push(Round {
      number: i + 1,
      note: submission.note,
      submitted_at: submission.submitted_at,
      decision,
    })
  }

  shown
}
