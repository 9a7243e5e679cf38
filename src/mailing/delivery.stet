// Hands summaries to an SMTP relay.
pub module

import net
import settings
import smtp { Address, Mail, Mailbox }
import server/mail { Receipt, Relay, Session }
import ./summary { Summary }

// `unknown` means that the relay had the whole mail, but didn't say whether it took it.
pub type Outcome = accepted | not_sent(reason: Text) | unknown

// Returns the relay that the SMTP setting names. One without TLS has to be on this machine.
pub fn relay_from_settings(uses_tls: Bool) -> Relay {
  // The library's own messages are for programmers. It also takes SMTP=log, which would report
  // mails as accepted that were only printed.
  peer = settings.peer("SMTP") else fail settings.invalid("SMTP", "set it to the relay's HOST:PORT")
  if not uses_tls and not net.is_loopback(peer.host) {
    fail settings.invalid("SMTP", "a relay without TLS has to be on this machine")
  }

  relay = if uses_tls { mail.relay("SMTP") } else { mail.relay_plain("SMTP") }
  if not settings.has("SMTP_LOGIN") { return relay }
  if not uses_tls {
    fail settings.invalid("SMTP_LOGIN", "a login needs TLS, so unset it or leave out --no-tls")
  }

  relay.with_login_from_env("SMTP_LOGIN") catch _ {
    fail settings.invalid(
      "SMTP_LOGIN",
      "set it to user:password@HOST, with the host that's in SMTP",
    )
  }
}

// The mail has this summary's words, and goes to its mechanic and nobody else.
pub spec fn is_mail_of(message: Mail, summary: Summary) -> Bool {
  message.to.size == 1
    and message.to[0].address == summary.mechanic
    and message.cc.size == 0
    and message.bcc.size == 0
    and message.subject == summary.subject()
    and message.text == summary.body()
}

spec fn has_relay_failed() -> Bool {
  any Session.send(_, _) returned sent {
    sent is :rejected(receipt) | :retry(receipt) and receipt.is_server_fault
  }
}

// Makes one attempt at each summary, and passes on its outcome at once. There are no retries, since
// the user is there to decide, and a second try could deliver a mail twice.
pub fn deliver(relay: Relay, sender: Address, summaries: [Summary], report: fn(Summary, Outcome)) {
  claim before Session.send(_, message) {
    summaries.get(Session.send.calls.size) is some(summary) and is_mail_of(message, summary)
  }

  // Every mail is tried until the relay itself is at fault, and none after that.
  claim Session.send.calls.size == summaries.size or has_relay_failed()
  claim before Session.send(_, _) { not has_relay_failed() }
  claim never uses network except [Session.send, Session.close]

  var session = mail.new_session(relay, mail.Options {})

  // Once the relay itself is at fault, more attempts would only wait again or lock the login out.
  var relay_problem: Text? = none
  for at, summary in summaries {
    invariant (relay_problem is not none) == has_relay_failed()
    invariant relay_problem is not none or Session.send.calls.size == at

    if relay_problem is some(reason) {
      report(summary, :not_sent(reason))
      continue
    }

    outcome: Outcome = match session.send(compose(sender, summary)) {
      :accepted(_) => :accepted
      :outcome_unknown(_) => :unknown
      :partly_accepted(_) => panic("a mail has one recipient")
      :rejected(receipt) | :retry(receipt) => {
        if receipt.is_server_fault { relay_problem = explain(receipt) }
        :not_sent(explain(receipt))
      }
    }

    report(summary, outcome)
  }

  session.close()
}

fn compose(sender: Address, summary: Summary) -> Mail {
  Mail {
    sender: Mailbox { name: "", address: sender },
    to: [Mailbox { name: "", address: summary.mechanic }],
    subject: summary.subject(),
    text: summary.body(),
  }
}

fn explain(receipt: Receipt) -> Text {
  if receipt.connect_error is some(error) { return "{error}" }
  if receipt.code >= 400 {
    return "the relay answered {receipt.code} {receipt.message.words().list().join(" ")}".trim_end()
  }

  match receipt.stage {
    :invalid => receipt.message
    // The relay's hello was in order, so what failed is the check of what it offers.
    :hello if receipt.code == 250 => "the relay doesn't offer TLS, or a way to sign in"
    else => "the exchange with the relay failed at the {receipt.stage.name} step"
  }
}
