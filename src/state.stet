// All that's saved, and the rules that every change to it has to follow.
import server/saved_state
import server/store
import ./follows { Follow, Follows }
import ./lists { Lists }
import ./policy { Policy }
import ./refusal { Refusal }

pub data State { follows: Follows = Follows(), policy: Policy = Policy(), lists: Lists = Lists() }

pub State is store.Tables

pub const database = saved_state.Database<State>.new()

pub State is saved_state.Stored {
  fn rules(before: State, after: State, edit tx: saved_state.Tx) {
    tx.guard_rule(
      "no follow is made with a suspended domain",
      after.follows.all_added(before.follows, follow => not after.policy.suspends(follow.host)),
    )

    if not tx.skips_proof {
      proved require if before.is_valid() { after.is_valid() }

      // **Lists only advise.** Whatever changes the lists leaves the policy and the follows alone.
      proved require identical(after.lists, before.lists)
        or (identical(after.policy, before.policy) and identical(after.follows, before.follows))
    }
  }
}

// This is true of a new server, and every change keeps it so.
pub spec fn State.is_valid(self) -> Bool {
  @lists.ties.are_mutual()
    and @policy.has_no_hidden_rules()
    and every follow: Follow { not (@follows.has(follow) and @policy.suspends(follow.host)) }
}

pub proof fn new_state_is_valid() { claim State {}.is_valid() }

pub fn State.add_follow(edit self, follow: Follow) {
  if @policy.suspends(follow.host) { fail Refusal.suspended }
  @follows.add(follow)
}

// Returns how many were left out because their domains are suspended.
pub fn State.add_follows(edit self, follows: [Follow]) -> Int {
  claim if succeeds {
    every follow: Follow {
      @follows.has(follow)
        == ((old @follows).has(follow)
          or (follows.has(follow) and not @policy.suspends(follow.host)))
    }
  }

  permitted = follows.filter(follow => not @policy.suspends(follow.host))
  for follow in permitted { @follows.add(follow) }
  follows.size - permitted.size
}
