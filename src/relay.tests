// Helpers for the tests that play the mail relay, a line at a time.
import server/scenarios { close, listen_at, start, write }
import ./scenes { Rig, Setup, add_rig, hot_log, sign_up }

// Has the server use the relay that the test plays, and gives it a mail about Monday to send.
pub fn rig_with_mail(setup: Setup = Setup {}) -> Rig {
  start(["LOCAL_SMTP=127.0.0.1:2525"])
  rig = add_rig(sign_up("ann"), setup)
  rig.upload(hot_log())
  rig
}

pub const greeting: List<Text> = ["220 ready", "250 hello", "250 sender ok", "250 recipient ok"]

// Plays the relay until the server asks to send the mail's text, and returns what the server said.
pub fn greet(connection: Str = "relay") -> Text {
  listen_at(connection, 2525)
  var heard = ""
  for line in greeting {
    for sent in write(connection, "{line}\r\n", 10m) { heard.add(sent.body) }
  }

  heard
}

// Asks for the mail's text, and returns whether its last line came too.
pub fn take_text() -> Bool {
  write("relay", "354 go on\r\n", 5s)
    .any(sent => sent.contains("over its throttle budget") and sent.body.ends_with("\r\n.\r\n"))
}

// Takes the next mail up to its last line. It has to be for this address.
pub fn take_mail_for(address: Str) {
  expect greet().contains("RCPT TO:<{address}>") and take_text()
}

pub fn answer_with(answer: Str) {
  _ = write("relay", "{answer}\r\n", 1s)
  close("relay")
}
