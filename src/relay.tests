// The scenes' own relay takes every mail, so this plays one that can refuse an address.
import server/scenarios { close, listen_at, start, write }

with scenarios

const gone = "550 5.1.1 No such user"
const taken = "250 OK"

// `to` is what comes before the @.
pub data Mail { to: Text, text: Text }

// Restarts the server with this relay, which is down except during `relay`.
pub fn start_with_own_relay() { start(["SMTP=127.0.0.1:2525"]) }

// Runs the relay until it has been quiet for a while, and returns the mail that it took.
pub fn relay(refusing: [Text], quiet: Duration = 15m) -> List<Mail> {
  var mails = List<Mail>()
  loop {
    listen_at("relay", 2525)
    if write("relay", "220 relay\r\n", quiet)[0].end is :refused { break }
    _ = say("250 relay")
    to = Text((say(taken).cut('<').1 else panic("there's no recipient")).cut('@').0)
    if refusing.has(to) {
      _ = say(gone)
    } else {
      _ = say(taken)
      mails.push(Mail { to, text: say("354 Go on") })
      _ = say(taken)
    }
  }

  close("relay")
  mails
}

fn say(line: Str) -> Text { write("relay", "{line}\r\n", 5s).map(it => it.body).join("") }
