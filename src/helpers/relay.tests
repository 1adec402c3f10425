// The scenes' own relay takes every mail, so this plays one that can refuse an address.
import server/scenarios { close, listen_at, start, write }

with scenarios

pub const full = "452 4.2.2 Mailbox full"
pub const gone = "550 5.1.1 No such user"
pub const taken = "250 OK"

// `to` is what comes before the @. `text` is empty unless the mail was taken.
pub data Mail { to: Text, text: Text }

// Restarts the server with this relay, which is down until it listens.
pub fn start_with_own_relay() { start(["SMTP=127.0.0.1:2525"]) }

pub fn listen() { listen_at("relay", 2525) }

// Runs the relay until it has been quiet for a while, and returns the mail that it took.
pub fn relay(refusing: [Text], quiet: Duration = 30s) -> List<Mail> {
  var mails = List<Mail>()
  listen()
  while next_mail(quiet, to => if refusing.has(to) { gone } else { taken }) is some(mail) {
    if not refusing.has(mail.to) { mails.push(mail) }
  }

  close("relay")
  mails
}

// Has a relay that's listening give the `answer` for the next recipient, if one comes in time.
pub fn next_mail(within: Duration, answer: fn(Str) -> Text) -> Mail? {
  if write("relay", "220 relay\r\n", within)[0].end is :refused { return none }
  mail = receive(answer)
  listen()
  mail
}

fn receive(answer: fn(Str) -> Text) -> Mail {
  _ = say("250 relay")
  to = Text((say(taken).cut('<').1 else panic("there's no recipient")).cut('@').0)
  if not say(answer(to)).starts_with("DATA") { return Mail { to, text: "" } }
  text = say("354 Go on")
  _ = say(taken)
  Mail { to, text }
}

fn say(line: Str) -> Text { write("relay", "{line}\r\n", 5s).map(it => it.body).join("") }
