// How a scene talks to the console, and the replies that several of them expect.
import server/scenarios { close, power_loss, start, write_bytes }

pub const arguments: List<Text> = [
  "--listen",
  "127.0.0.1:8090",
  "ADMINS=ada:token-of-ada-0123456789,ben:token-of-ben-0123456789",
]

// ## Replies

pub const no_such_command = "error there's no such command; try help"
pub const not_reviewing = "error no proposal is in front of you; type review"
pub const not_saved = "error that couldn't be saved, so nothing changed"

pub const nothing_waits = "error no suspension is waiting for you to confirm it"
pub const wrong_code = "error that isn't the code that was shown"
pub const has_changed = "error this has changed since you saw it;"

pub const has_expired =
  "error the confirmation expired while you were idle, so nothing was suspended"

pub const list_goodbye = "error that looks like a list, outside a paste; goodbye\n"
pub const bad_marker = "a marker is one word: end- and at least 12 ASCII letters or digits"
pub const bad_list_name = "a list's name is up to 32 letters, digits, dots, dashes and underscores"

pub const csv_header = "#domain,#severity,#reject_media,#reject_reports,#public_comment,#obfuscate"
pub const empty_export = "  {csv_header}\nok 0 rows"

// ## Connections

// Sends lines on an administrator's connection, and returns the reply.
pub fn send(admin: Str, lines: Str) -> Text {
  write_bytes(admin, "{lines}\n", 10s).bytes().utf8_lossy().trim_end()
}

// Opens a new connection, which is named after the administrator.
pub fn sign_in(admin: Str) {
  reply = send(admin, "login token-of-{admin}-0123456789")
  expect reply.ends_with("ok hello, {admin}; help lists the commands")
}

pub fn reconnect(admin: Str) {
  close(admin)
  sign_in(admin)
}

// Cuts the power, so that only what had reached the disk is left.
pub fn restart_and_sign_in(admin: Str) {
  power_loss()
  start([])
  sign_in(admin)
}

// Has Ada send these lines at once, and be hung up on after just these replies. She signs in again.
pub fn expect_last_replies(lines: Str, replies: Str) {
  reply = write_bytes("ada", "{lines}\n", 2s)
  expect reply.bytes().utf8_lossy() == replies and reply.is_closed()
  reconnect("ada")
}

// ## Confirming

// Returns the command that a request for confirmation ends with.
pub fn confirmation_in(reply: Str) -> Text {
  (_, code) = reply.cut_text("or confirm ")
  "confirm {code else panic("no confirmation was asked for")}"
}

pub fn send_and_confirm(commands: Str) {
  reply = send("ada", confirmation_in(send("ada", commands)))
  expect reply.lines().last() is some(last) and last.starts_with("ok")
}

// ## Pasting

pub const own_marker = "end-0123456789ab"

// A whole paste, as a script would send it.
pub fn scripted(command: Str, lines: Str) -> Text {
  "{command} {own_marker}\n{lines}\n{own_marker}"
}

// Has Ada paste an edition, and returns the reply that follows it.
pub fn paste(list: Str, lines: Str) -> Text {
  send("ada", scripted("paste {list}", lines)).cut('\n').1 else panic("the paste didn't end")
}

// Has Ada send lines whose only reply is this error, and then the marker that it gives her.
pub fn expect_thrown_away(lines: Str, problem: Str) {
  reply = send("ada", lines)
  marker = reply.trim_prefix("error {problem}; to go on, type on a line of its own: ")
  expect marker.starts_with("end-") and marker.size == 16 and not lines.contains(marker)
  expect send("ada", marker) == "ok nothing was taken"
}

// ## Looking at what's saved

pub fn follow_count() -> Text {
  send("ada", "follows").lines().last() else panic("there's no reply")
}

pub fn totals(admin: Str) -> Text {
  send(admin, "policy\nproposals\nfollows")
    .lines()
    .filter(line => line.starts_with("ok"))
    .join(", ")
}

pub fn all_that_is_saved(admin: Str) -> Text {
  send(admin, "follows\nlists\npolicy\nproposals\nwhy rumor.example\nwhy new.example")
}
