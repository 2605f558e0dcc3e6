// Handles one connection: it signs the caller in, and then reads each command and sends its reply.
import codec
import error
import net
import tasks
import server/auth_throttle
import server/config
import server/listener
import ./protocol { Marker }
import ./refusal { Refusal }
import ./screens
import ./session { Session, take_paste }

const max_line_size = 1_024
const max_paste_size = 8 << 20
const max_paste_lines = 100_000
const time_to_sign_in = 1m

pub const options: listener.Options = listener.Options {
  idle_timeout: time_to_sign_in,
  shutdown_timeout: 4s,
  files_per_connection: 0,
  // A suspension is one step however much it covers, and only an administrator can ask for one.
  limits: tasks.Limits { cpu: :per_slice(60s) },
}

// A stranger gets the listener's idle timeout, and an administrator gets time to think.
const signed_in_idle_timeout = 30m

pub fn handle_connection(edit connection: listener.Connection, admins: config.Tokens) {
  // A caller has one try, against the administrators' tokens.
  claim auth_throttle.verify_token_text.calls.size <= 1
  claim before auth_throttle.verify_token_text(_, _, tokens) { identical(tokens, admins) }

  // Each command's reply is sent just as it was made.
  claim after Session.run(_, _, _) returned reply { listener.Connection.send(bytes: reply) called }

  // **Stray lists.** Once a line has looked like a list, nothing more is run.
  claim before Session.run(_, _, _) { protocol.parse never returned :stray_list }
  claim before take_paste(_, _) { protocol.parse never returned :stray_list }

  admin = sign_in(edit connection, admins) else return
  connection.idle_timeout = signed_in_idle_timeout
  var session = Session(admin)
  loop {
    connection.mark_idle()  // A shutdown doesn't wait for a connection that is between commands.
    line = connection.read_line(max_line_size).utf8_lossy()
    if line.is_blank() { continue }

    {
      match protocol.parse(line) {
        :command(command) => {
          connection.send(session.run(command, Clock.monotonic()))
          if command is :quit { return }
        }
        :paste(paste, chosen) => {
          marker = chosen else new_marker()
          connection.send(screens.ok("paste it now, and then {how_to_end(marker)}"))
          text = read_paste(edit connection, marker)
          connection.send(take_paste(paste, text))
        }
        :botched_paste(refusal) => {
          marker = new_marker()
          connection.send(screens.error("{refusal.message()}; to go on, {how_to_end(marker)}"))
          _ = read_paste(edit connection, marker)
          connection.send(screens.ok("nothing was taken"))
        }
        :stray_list => {
          connection.send(screens.error("that looks like a list, outside a paste; goodbye"))
          return
        }
      }
    } catch e {
      match e {
        Refusal(refusal) => connection.send(screens.error(refusal.message()))
        error.Error(failure) => connection.send(report_failed_save(failure))
        listener.EndReason(reason) => fail reason
      }
    }
  }
}

pub spec fn has_signed_in() -> Bool { auth_throttle.verify_token_text returned :valid(_) }

// Returns the administrator's name. A caller gets one try, since it may be speaking some other
// protocol.
fn sign_in(edit connection: listener.Connection, admins: config.Tokens) -> Text? {
  connection.send(screens.ok("blocklist console; sign in with: login TOKEN"))
  connection.mark_idle()

  // The idle timeout alone would start again at each byte.
  line = tasks.limit_waits(time_to_sign_in, () => connection.read_line(max_line_size)).utf8_lossy()
  ["login", token] = line.words().list() else {
    connection.send(screens.error("sign in first"))
    return none
  }

  match auth_throttle.verify_token_text(connection.socket, token, admins) {
    :valid(admin) => {
      connection.send(screens.ok("hello, {admin}; help lists the commands"))
      return admin
    }
    :invalid => connection.send(screens.error("that token is wrong"))
    :try_later => connection.send(screens.error("too many tries; come back later"))
  }

  none
}

// Someone else wrote the list that's being pasted. If they could guess what ends the paste, they
// could put commands after it.
fn new_marker() -> Marker { "end-{codec.hex(Random.bytes(6))}" }

fn how_to_end(marker: Marker) -> Text { "type on a line of its own: {marker}" }

fn read_paste(edit connection: listener.Connection, marker: Marker) -> Text {
  var pasted = List<u8>()
  for _ in 0..=max_paste_lines {
    line = connection.read_line(max_paste_size)
    if line.trim() == marker.bytes { return pasted.utf8_lossy() }
    pasted.extend(line)
    pasted.push('\n')
    if pasted.size > max_paste_size { break }
  }

  fail listener.EndReason.too_long
}

fn report_failed_save(failure: error.Error) -> Text {
  Log.line("can't save a change: {failure}")
  if failure.had_no_effect() {
    return screens.error("that couldn't be saved, so nothing changed")
  }

  screens.error("that may or may not have been saved; check before you try again")
}

// The listener calls this whenever a connection ends, unless handle_connection returned normally.
pub fn send_goodbye(socket: net.Conn, reason: listener.EndReason) {
  message = match reason {
    :full => "the server is full"
    :idle => "you were idle for too long; goodbye"
    :too_long => "that's too long; goodbye"
    :draining => "the server is shutting down"
    :stopped(_) | :closed | :aborted => return
  }

  _ = Net.write(socket, screens.error(message))
}
