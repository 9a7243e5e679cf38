// Mails each summary in turn, adds it to the sent file, and tells the user what became of it.
import smtp { Address }
import mailing/delivery { Outcome, is_mail_of }
import mailing/summary { Summary }
import server/mail { Relay, Session }
import ./history { are_entries_for }
import ./messages { complain }
import ./recorder { Recorder }

// The outcome is what became of the mail for the summary that is next to be reported. It's judged
// by the relay's latest answer if that mail was tried, and is `not_sent` if it wasn't.
spec fn is_true_outcome(outcome: Outcome, summary: Summary) -> Bool {
  if Session.send.calls.size <= announce.calls.size {
    outcome is :not_sent(_)
  } else {
    last Session.send(_, message) returned sent and is_mail_of(message, summary) and match outcome {
      :accepted => sent is :accepted(_)
      :unknown => sent is :outcome_unknown(_)
      :not_sent(_) => sent is :rejected(_) | :retry(_)
    }
  }
}

spec fn mails_accepted() -> Int {
  Session.send.calls.count(call => call.result is some(:accepted(_)))
}

// Returns whether every mail was accepted, and recorded if there's a sent file.
pub fn mail_all(
  relay: Relay,
  sender: Address,
  summaries: [Summary],
  edit recorder: Recorder?,
) -> Bool {
  // Each summary is reported once, with its true outcome.
  claim before announce(summary, _) { summaries.get(announce.calls.size) == summary }
  claim before announce(summary, outcome) { is_true_outcome(outcome, summary) }
  claim announce.calls.size == summaries.size
  claim result
    == (Recorder.add never failed
      and every announce(_, outcome) returned _ { outcome is :accepted })

  // Only the faults of a mail that the relay has just accepted are recorded.
  claim before Recorder.add(_, entries) {
    summaries.get(announce.calls.size) is some(summary)
      and is_true_outcome(:accepted, summary)
      and are_entries_for(entries, summary)
  }

  // Each such mail is recorded once, before it's reported or the next is tried.
  claim before announce(_, _) {
    old recorder is none or Recorder.add.calls.size == mails_accepted()
  }

  claim before Session.send(_, _) {
    announce.calls.size == Session.send.calls.size and Recorder.add never failed
  }

  var is_all_done = true
  delivery.deliver(relay, sender, summaries, (summary, outcome) => {
    write_error = if outcome is :accepted { add_to_sent_file(summary, edit recorder) } else { none }
    announce(summary, outcome)
    if outcome is not :accepted or write_error is not none { is_all_done = false }

    // Once a write has failed, any further mail might go unrecorded too, and then be repeated.
    if write_error is some(error) {
      mechanic = summary.mechanic.as_str()
      complain("the mail to {mechanic} wasn't recorded, so it may be repeated: {error}")
      return :stop("an earlier mail couldn't be recorded")
    }

    :go_on
  })

  is_all_done
}

// Adds the summary's faults to the sent file, if there is one. Returns why that failed, or none.
fn add_to_sent_file(summary: Summary, edit recorder: Recorder?) -> Text? {
  if edit recorder is some(open) {
    open.add(history.entries_for(summary)) catch error { return "{error.unquoted()}" }
  }

  none
}

fn announce(summary: Summary, outcome: Outcome) {
  // Only an accepted mail is announced on standard output, and any other gets a complaint.
  claim (Console.print called) == (outcome is :accepted)
  claim (complain called) == (outcome is not :accepted)

  (mechanic, vehicles) = (summary.mechanic.as_str(), summary.vehicles().join(", "))
  match outcome {
    :accepted => Console.print("Mailed {mechanic}: {summary.subject()}")
    :not_sent(reason) => complain("{mechanic} wasn't mailed about {vehicles}: {reason}")
    :unknown =>
      complain("{mechanic} may not have been mailed about {vehicles}: the relay didn't confirm it")
  }
}
