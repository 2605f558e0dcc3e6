// Helpers for tests that run the real main on a simulated network, disk and clock.
import server/scenarios { write_bytes }

pub const arguments: List<Text> = [
  "--listen",
  "127.0.0.1:8090",
  "ADMINS=ada:token-of-ada-0123456789,ben:token-of-ben-0123456789",
]

// Sends lines on an administrator's connection, and returns the reply.
pub fn send(admin: Str, lines: Str) -> Text {
  write_bytes(admin, "{lines}\n", 10s).bytes().utf8_lossy().trim_end()
}

// Opens a new connection, which is named after the administrator.
pub fn sign_in(admin: Str) {
  reply = send(admin, "login token-of-{admin}-0123456789")
  expect reply.ends_with("ok hello, {admin}; help lists the commands")
}

// Returns the command that a request for confirmation ends with.
pub fn confirmation_in(reply: Str) -> Text {
  (_, code) = reply.cut_text("or confirm ")
  "confirm {code else panic("no confirmation was asked for")}"
}

pub const own_marker = "end-0123456789ab"

// A whole paste, as a script would send it.
pub fn scripted(command: Str, lines: Str) -> Text {
  "{command} {own_marker}\n{lines}\n{own_marker}"
}

// Has Ada paste an edition, and returns the reply that follows it.
pub fn paste(list: Str, lines: Str) -> Text {
  send("ada", scripted("paste {list}", lines)).cut('\n').1 else panic("the paste didn't end")
}
