// Hands summaries to an SMTP relay.
pub module

import net
import settings
import smtp { Address, Mail, Mailbox }
import server/mail { Receipt, Relay, Session }
import ./summary { Summary }

// `unknown` means that the relay had the whole mail, but didn't say whether it took it.
pub type Outcome = accepted | not_sent(reason: Text) | unknown

// Whether to try the mails that are left. If not, each of them is `not_sent` for that reason.
pub type Next = go_on | stop(reason: Text)

// Returns the relay that the SMTP setting names. One without TLS has to be on this machine.
pub fn relay_from_settings(uses_tls: Bool) -> Relay {
  // The library's own messages are for programmers. It also takes SMTP=log, which would report
  // mails as accepted that were only printed.
  peer = settings.peer("SMTP") else fail settings.invalid("SMTP", "set it to the relay's HOST:PORT")
  if not uses_tls and not net.is_loopback(peer.host) {
    fail settings.invalid("SMTP", "a relay without TLS has to be on this machine")
  }

  relay = if uses_tls { mail.relay("SMTP") } else { mail.relay_plain("SMTP") }
  if not settings.has("SMTP_LOGIN") { return relay }
  if not uses_tls {
    fail settings.invalid("SMTP_LOGIN", "a login needs TLS, so unset it or leave out --no-tls")
  }

  relay.with_login_from_env("SMTP_LOGIN") catch _ {
    fail settings.invalid(
      "SMTP_LOGIN",
      "set it to user:password@HOST, with the host that's in SMTP",
    )
  }
}

// The mail has this summary's words, and goes to its mechanic and nobody else.
pub spec fn is_mail_of(message: Mail, summary: Summary) -> Bool {
  message.to.size == 1
    and message.to[0].address == summary.mechanic
    and message.cc.size == 0
    and message.bcc.size == 0
    and message.subject == summary.subject()
    and message.text == summary.body()
}

spec fn has_relay_failed() -> Bool {
  any Session.send(_, _) returned sent {
    sent is :rejected(receipt) | :retry(receipt) and is_relay_failure(receipt)
  }
}

spec fn was_told_to_stop() -> Bool { pass_on returned :stop(_) }

// Makes one attempt at each summary, and passes on its outcome at once. There are no retries, since
// the user is there to decide, and a second try could deliver a mail twice.
pub fn deliver(
  relay: Relay,
  sender: Address,
  summaries: [Summary],
  on_outcome: fn(Summary, Outcome) -> Next,
) {
  claim before Session.send(_, message) {
    summaries.get(Session.send.calls.size) is some(summary) and is_mail_of(message, summary)
  }

  // Every mail is tried until the relay itself is at fault or the caller says so, and none after.
  claim Session.send.calls.size == summaries.size or has_relay_failed() or was_told_to_stop()
  claim before Session.send(_, _) { not has_relay_failed() and not was_told_to_stop() }
  claim never uses network except [Session.send, Session.close]

  var session = mail.new_session(relay, mail.Options {})

  var reason_to_stop: Text? = none
  for at, summary in summaries {
    invariant (reason_to_stop is not none) == (has_relay_failed() or was_told_to_stop())
    invariant reason_to_stop is not none or Session.send.calls.size == at

    if reason_to_stop is some(reason) {
      _ = pass_on(summary, :not_sent(reason), on_outcome)
      continue
    }

    outcome: Outcome = match session.send(compose(sender, summary)) {
      :accepted(_) => :accepted
      :outcome_unknown(_) => :unknown
      :partly_accepted(_) => panic("a mail has one recipient")
      :rejected(receipt) | :retry(receipt) => {
        // If the relay is at fault, more attempts would only wait again or lock the login out.
        if is_relay_failure(receipt) { reason_to_stop = explain(receipt) }
        :not_sent(explain(receipt))
      }
    }

    if pass_on(summary, outcome, on_outcome) is :stop(reason) { reason_to_stop = reason }
  }

  session.close()
}

// The library doesn't blame the relay once it has been given the sender, but at that step it has
// seen nothing of the mail. If a used connection was closed, the library has already tried a new
// one.
fn is_relay_failure(receipt: Receipt) -> Bool {
  is_unanswered = receipt.code == 0 and receipt.message.is_empty()
  receipt.is_server_fault or (receipt.stage is :sender and (is_unanswered or receipt.code == 421))
}

// A claim can't name a callback's calls, but it can name this function's.
fn pass_on(summary: Summary, outcome: Outcome, on_outcome: fn(Summary, Outcome) -> Next) -> Next {
  on_outcome(summary, outcome)
}

fn compose(sender: Address, summary: Summary) -> Mail {
  Mail {
    sender: Mailbox { name: "", address: sender },
    to: [Mailbox { name: "", address: summary.mechanic }],
    subject: summary.subject(),
    text: summary.body(),
  }
}

fn explain(receipt: Receipt) -> Text {
  if receipt.connect_error is some(error) { return "{error}" }
  if receipt.code >= 400 {
    return "the relay answered {receipt.code} {receipt.message.words().list().join(" ")}".trim_end()
  }

  match receipt.stage {
    :invalid => receipt.message
    // The relay's hello was in order, so what failed is the check of what it offers.
    :hello if receipt.code == 250 => "the relay doesn't offer TLS, or a way to sign in"
    else => "the exchange with the relay failed at the {receipt.stage.name} step"
  }
}
