// Helpers for tests that run the real main on a simulated network, disk and clock.
import server/scenarios { close, power_loss, start, write_bytes }

pub const arguments: List<Text> = [
  "--listen",
  "127.0.0.1:8090",
  "ADMINS=ada:token-of-ada-0123456789,ben:token-of-ben-0123456789",
]

// ## Replies

pub const no_such_command = "error there's no such command; try help"
pub const not_reviewing = "error no proposal is in front of you; type review"
pub const not_saved = "error that couldn't be saved, so nothing changed"
pub const nothing_waits = "error no suspension is waiting for you to confirm it"
pub const wrong_code = "error that isn't the code that was shown"
pub const has_changed = "error this has changed since you saw it;"

pub const has_expired =
  "error the confirmation expired while you were idle, so nothing was suspended"

// ## Connections

// Sends lines on an administrator's connection, and returns the reply.
pub fn send(admin: Str, lines: Str) -> Text {
  write_bytes(admin, "{lines}\n", 10s).bytes().utf8_lossy().trim_end()
}

// Opens a new connection, which is named after the administrator.
pub fn sign_in(admin: Str) {
  reply = send(admin, "login token-of-{admin}-0123456789")
  expect reply.ends_with("ok hello, {admin}; help lists the commands")
}

pub fn reconnect(admin: Str) {
  close(admin)
  sign_in(admin)
}

// Cuts the power, so that only what had reached the disk is left.
pub fn restart_and_sign_in(admin: Str) {
  power_loss()
  start([])
  sign_in(admin)
}

// ## Confirming

// Returns the command that a request for confirmation ends with.
pub fn confirmation_in(reply: Str) -> Text {
  (_, code) = reply.cut_text("or confirm ")
  "confirm {code else panic("no confirmation was asked for")}"
}

pub fn send_and_confirm(commands: Str) {
  reply = send("ada", confirmation_in(send("ada", commands)))
  expect reply.lines().last() is some(last) and last.starts_with("ok")
}

// ## Pasting

pub const own_marker = "end-0123456789ab"

// A whole paste, as a script would send it.
pub fn scripted(command: Str, lines: Str) -> Text {
  "{command} {own_marker}\n{lines}\n{own_marker}"
}

// Has Ada paste an edition, and returns the reply that follows it.
pub fn paste(list: Str, lines: Str) -> Text {
  send("ada", scripted("paste {list}", lines)).cut('\n').1 else panic("the paste didn't end")
}

// Subscribes to garden, whose vote is enough by itself, and pastes its first edition.
pub fn add_trusted_list(edition: Str) {
  _ = send("ada", "subscribe garden 100")
  _ = paste("garden", edition)
}
