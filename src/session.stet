// Carries out the commands of an administrator who has signed in. A change gets its reply only
// once it's on disk.
import server/rules
import ./policy { Rule }
import ./protocol { Command }
import ./refusal { Refusal }
import ./screens
import ./state { database, State }

pub type Session { admin: Text }

pub fn Session.new(admin: Str) -> Session { Session { admin } }

// Returns the reply.
pub fn Session.run(self, command: Command) -> Text {
  match command {
    :help => screens.help()
    :quit => screens.ok("goodbye, {@admin}")
    :follow(follow) => {
      save(state => state.follows.add(follow))
      screens.ok("recorded")
    }
    :unfollow(follow) => {
      save(state => state.follows.remove(follow))
      screens.ok("removed")
    }
    :show_follows(none) => screens.follow_list(database.state().follows.all())
    :show_follows(some(domain)) => screens.follow_list(database.state().follows.under(domain))
    :decide(domain, severity, reason) => {
      save(state => state.policy.decide(domain, Rule { severity, admin: @admin, reason }))
      screens.ok(screens.standing(domain, severity))
    }
    :show_policy => screens.policy_list(database.state().policy)
    :why(name) => screens.explanation(database.state().policy, name)
  }
}

// Runs `change` on a draft of the State, which is saved unless it fails.
fn save<T: Copy + Owned>(change: pure fn(edit State) -> T fails Refusal uses nothing) -> T {
  database.change(rules.no_caller(), (state, _) => change(edit state))
}
