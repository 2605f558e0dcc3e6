// ADMINS=name:token,… blocklist --listen HOST:PORT [--data DIR]
//
// A console for combining shared blocklists and reviewing what they would change. README.md lists
// the commands.
import cli
import net
import system
import tasks
import server/config
import server/listener
import server/saved_state
import ./session
import ./state { database }
import ./talk

data Options is cli.Cli {
  listen: net.Address,  // where administrators connect
  data: cli.File?,      // the folder for what's saved (data by default)
}

// A decision is one change, however many rules it replaces.
const store_options = saved_state.Options { max_change_bytes: system.no_limit }

// **Administrators only.** Nothing saved is read or changed, except on a connection that has given
// a valid token.
claim before saved_state.Database.state(_) inside talk.handle_connection { talk.has_signed_in() }

claim before saved_state.Database.change(_, _, _) inside talk.handle_connection {
  talk.has_signed_in()
}

claim never uses saved_state.Database.change except [session.save, session.save_lists]

fn main() {
  system.private_file_modes()  // so that this machine's other users can't read who follows whom
  Options { listen: address, data } = cli.read<Options>("blocklist")
  admins = config.tokens_from_env("ADMINS")
  folder: Path = data?.path() else "data"
  with saved_state.Store = database.open_in(folder, store_options) {
    database.upkeep().run(() => serve(address, admins))
  }
}

fn serve(address: net.Address, admins: config.Tokens) {
  claim never uses saved_state.Store except [
    saved_state.Database.state,
    saved_state.Database.change,
  ]

  has_listened = listener.serve(
    address.host,
    address.port,
    talk.options,
    port => Console.line("listening on {address.line_with_port(port)}"),
    connection => talk.handle_connection(edit connection, admins),
    talk.send_goodbye,
  )
  if not has_listened { tasks.quit(1) }
}
