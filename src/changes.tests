import ./edition { Edition }
import ./proposals { open_proposals }

// A state with one fully trusted list.
fn state_with(edition: Str) -> State {
  var state = State {}
  state.lists.subscribe("garden", 100)
  publish(edit state, edition)
  state
}

fn publish(edit state: State, edition: Str) {
  _ = state.lists.replace_edition("garden", Edition.parse(edition))
}

// Makes a change, confirming it if need be.
fn make(edit state: State, action: Action) -> Preview {
  match request(edit state, Change { admin: "ada", action }) {
    :done(done) => done
    :unconfirmed(shown) => {
      expect confirm(edit state, shown) == :done(shown)
      shown
    }
  }
}

fn open_proposal(state: State, domain: Domain) -> Proposal {
  proposal_for(state, domain) else panic("nothing is proposed")
}

fn accept(edit state: State, domain: Domain) {
  _ = make(edit state, :accept(open_proposal(state, domain)))
}

fn proposed(state: State) -> List<Text> {
  open_proposals(state).map(proposal => "{proposal.to.name} {proposal.domain}")
}

test "a domain is proposed before its subdomains, and settles those that agree with it" {
  var state = state_with("a.bad.example\nbad-too.example\nbad.example")
  expect proposed(state).filter(it => it != "suspend bad-too.example")
    == ["suspend bad.example", "suspend a.bad.example"]
  accept(edit state, "bad.example")
  expect proposed(state) == ["suspend bad-too.example"]
}

test "accepting a suspension spares the subdomains that the lists treat more mildly" {
  var state = state_with("bad.example\nkind.bad.example allow\nloud.bad.example silence")
  for host in ["bad.example", "a.kind.bad.example", "loud.bad.example"] {
    state.add_follow(Follow { member: "ann", host, user: "bob", is_inbound: false })
  }

  accept(edit state, "bad.example")
  expect state.follows.all().map(it => it.host) == ["a.kind.bad.example", "loud.bad.example"]
  expect proposed(state) == ["silence loud.bad.example"]
}

test "lifting a block leaves it on the subdomains that are still listed" {
  var state = state_with("bad.example\nworst.bad.example")
  accept(edit state, "bad.example")
  publish(edit state, "worst.bad.example")
  expect proposed(state) == ["allow bad.example"]
  accept(edit state, "bad.example")
  expect state.policy.rulings().map(it => it.domain) == ["worst.bad.example"]
  expect state.policy.suspends("worst.bad.example")
}

test "unsubscribing only proposes to lift a list's blocks" {
  var state = state_with("bad.example")
  accept(edit state, "bad.example")
  state.lists.unsubscribe("garden")
  expect state.policy.suspends("bad.example") and proposed(state) == ["allow bad.example"]
}

test "a local decision outranks imported rules, even on its subdomains" {
  var state = state_with("a.host.example\nb.host.example")
  accept(edit state, "a.host.example")
  done = make(edit state, :decide("host.example", :silence, ""))
  expect done.overruled == ["a.host.example"]
  expect state.policy.severity("a.host.example") == :silence and proposed(state) == []
}

test "rejecting a proposal keeps the domain and its subdomains as they are" {
  var state = state_with("a.host.example\nhost.example")
  accept(edit state, "a.host.example")
  _ = make(edit state, :reject(open_proposal(state, "host.example"), ""))
  expect state.policy.suspends("a.host.example") and not state.policy.suspends("host.example")
  expect proposed(state) == []
}

test "a suspension can't be confirmed once the lists or an administrator have turned against it" {
  var state = state_with("bad.example")
  change = Change { admin: "ben", action: :accept(open_proposal(state, "bad.example")) }
  shown = preview(state, change)
  if each(true, false) {
    publish(edit state, "bad.example silence")
  } else {
    _ = make(edit state, :decide("bad.example", :allow, ""))
  }

  expect confirm(edit state, shown) fails :outdated_proposal
}

test "forgetting a decision hands the domain back to the lists, by way of a review" {
  var state = state_with("bad.example")
  accept(edit state, "bad.example")
  _ = make(edit state, :decide("bad.example", :silence, ""))
  expect make(edit state, :forget("bad.example")).after == :silence
  expect proposed(state) == ["suspend bad.example"]
  expect make(edit state, :forget("bad.example")) fails :no_such_decision
}

test "forgetting an exception to a local suspension has to be confirmed" {
  var state = State {}
  _ = make(edit state, :decide("kind.bad.example", :allow, ""))
  _ = make(edit state, :decide("bad.example", :suspend, ""))
  change = Change { admin: "ada", action: :forget("kind.bad.example") }
  expect request(edit state, change) is :unconfirmed(_)
}
