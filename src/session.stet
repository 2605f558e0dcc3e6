// Carries out the commands of an administrator who has signed in. A change gets its reply only
// once it's on disk.
import server/rules
import ./protocol { Command }
import ./refusal { Refusal }
import ./screens
import ./state { database, State }

pub type Session { admin: Text }

pub fn Session.new(admin: Str) -> Session { Session { admin } }

// Returns the reply.
pub fn Session.run(self, command: Command) -> Text {
  match command {
    :help => screens.help()
    :quit => screens.ok("goodbye, {@admin}")
    :follow(follow) => {
      save(state => state.follows.add(follow))
      screens.ok("recorded")
    }
    :show_follows => screens.follow_list(database.state().follows.all())
  }
}

// Runs `change` on a draft of the State, which is saved unless it fails.
fn save<T: Copy + Owned>(change: pure fn(edit State) -> T fails Refusal uses nothing) -> T {
  database.change(rules.no_caller(), (state, _) => change(edit state))
}
