// The one path by which the policy changes. A change is previewed first, and one that suspends
// anything goes ahead only if it would still do just what its preview showed. So does any batch,
// which is in changes/batch.stet.
import ./domain { covering_domains, covers, Domain }
import ./follows { Follow }
import ./policy { Policy, Reason, Rule, Ruling, Severity }
import ./proposals { exemptions, open_proposals, Proposal, proposal_for, Standing }
import ./refusal { Refusal }
import ./state { State }

part changes/batch

pub type Action =
  | decide(Domain, Severity, Reason)
  | forget(Domain)
  | accept(Proposal)
  | reject(Proposal, Reason)

pub data Change { admin: Text, action: Action }

pub fn Change.domain(self) -> Domain {
  match @action {
    :decide(domain, _, _) | :forget(domain) => domain
    :accept(proposal) | :reject(proposal, _) => proposal.domain
  }
}

// The severity that it sets, if it sets one.
fn Change.severity(self) -> Severity? {
  match @action {
    :decide(_, severity, _) => severity
    :accept(proposal) => proposal.to
    :forget(_) | :reject(_, _) => none
  }
}

// Whether a policy has the local decisions that this change should leave. An acceptance leaves its
// exemptions as they stood.
spec fn Change.is_recorded(self, before: State, policy: Policy) -> Bool {
  keeps_the_rest = policy.local.differs_only_at(before.policy.local, @domain())
  match @action {
    :decide(domain, severity, _) =>
      policy.local.row(domain)?.severity == severity and keeps_the_rest
    :forget(domain) => policy.local.row(domain) is none and keeps_the_rest
    :reject(proposal, _) => policy.local.row(proposal.domain) is not none
    :accept(proposal) => every name in exemptions(before, proposal) {
      name == proposal.domain or policy.severity(name) == before.policy.severity(name)
    }
  }
}

pub data Preview {
  change: Change,
  before: Ruling?,          // the rule that governs the change's domain now
  after: Severity,          // how the domain would stand
  overruled: List<Domain>,  // the imported rules that a decision would replace
  cut: List<Follow>,
}

pub type Outcome<T> = done(T) | unconfirmed(T)

pub fn preview(state: State, change: Change) -> Preview {
  // A change is refused only if there's nothing to forget, or its proposal no longer stands.
  claim succeeds == match change.action {
    :decide(_, _, _) => true
    :forget(domain) => state.policy.local.row(domain) is not none
    :accept(proposal) | :reject(proposal, _) => proposal_for(state, proposal.domain) == proposal
  }

  claim if succeeds { result.change == change }
  claim if succeeds and change.severity() is some(asked) { result.after == asked }

  compare(state, change, policy_after(state, change))
}

fn compare(state: State, change: Change, policy: Policy) -> Preview {
  claim result.change == change
  claim every follow: Follow {
    result.cut.has(follow)
      == (state.follows.has(follow)
        and covers(change.domain(), follow.host)
        and policy.suspends(follow.host))
  }

  domain = change.domain()
  Preview {
    change,
    before: state.policy.ruling(domain),
    after: policy.severity(domain),
    overruled: if change.action is :decide(_, _, _) {
      state.policy.imported_under(domain)
    } else {
      []
    },
    cut: state.follows.under(domain).filter(follow => policy.suspends(follow.host)),
  }
}

// Makes a change, unless it needs to be confirmed.
pub fn request(edit state: State, change: Change) -> Outcome<Preview> {
  // No follow is cut without a confirmation.
  claim identical(state.follows, old state.follows)

  // Nor is any name suspended without one. State.rules proves that there are never hidden rules.
  claim if change.action is not :forget(_) or (old state).policy.has_no_hidden_rules() {
    state.policy.suspends_no_more_than(old state.policy)
  }

  claim if change.action is :accept(_) { identical(state.policy.local, old state.policy.local) }
  claim state.policy.differs_only_under(old state.policy, change.domain())

  claim if succeeds and result is :done(_) { change.is_recorded(old state, state.policy) }
  claim if preview(old state, change) fails _ { fails }

  // It does what its preview says, or else returns that preview and changes nothing.
  claim if preview(old state, change) returns planned {
    succeeds and match result {
      :done(done) => done == planned and state.policy.severity(change.domain()) == planned.after
      :unconfirmed(shown) =>
        shown == planned and shown.after is :suspend and identical(state, old state)
    }
  }

  policy = policy_after(state, change)
  planned = compare(state, change, policy)
  if planned.needs_confirmation() { return :unconfirmed(planned) }
  state.policy = policy
  :done(planned)
}

// Makes a change that has been confirmed. If it would now do something else, it has to be
// confirmed again.
pub fn confirm(edit state: State, shown: Preview) -> Outcome<Preview> {
  // **Exactly those shown.** The follows that were shown are removed, and no others.
  claim if succeeds and result is :done(_) {
    every follow: Follow {
      state.follows.has(follow) == ((old state).follows.has(follow) and not shown.cut.has(follow))
    }
  } else {
    identical(state, old state)
  }

  // They're all the follows under the domain whose hosts end up suspended, and no bystander's.
  claim if succeeds and result is :done(_) {
    every follow: Follow {
      shown.cut.has(follow)
        == ((old state).follows.has(follow)
          and covers(shown.change.domain(), follow.host)
          and state.policy.suspends(follow.host))
    }
  }

  claim if preview(old state, shown.change) fails _ { fails }

  // Otherwise it does go ahead, unless a new preview would differ, and then it returns that one.
  claim if preview(old state, shown.change) returns current {
    succeeds and result == if current == shown { :done(shown) } else { :unconfirmed(current) }
  }

  claim if succeeds and result is :done(_) {
    state.policy.severity(shown.change.domain()) == shown.after
      and shown.change.is_recorded(old state, state.policy)
  }

  claim if shown.change.action is :accept(_) {
    identical(state.policy.local, old state.policy.local)
  }

  claim state.policy.differs_only_under(old state.policy, shown.change.domain())

  policy = policy_after(state, shown.change)
  current = compare(state, shown.change, policy)
  if current != shown { return :unconfirmed(current) }
  state.policy = policy
  state.follows.cut(shown.cut)
  :done(current)
}

fn Preview.needs_confirmation(self) -> Bool {
  match @change.action {
    :decide(_, _, _) | :accept(_) => @change.severity() == :suspend
    :forget(_) => @after is :suspend and @before?.rule.severity != :suspend
    :reject(_, _) => false
  }
}

fn policy_after(state: State, change: Change) -> Policy {
  // **No bystanders.** A change reaches only its domain and that domain's subdomains.
  claim if succeeds { result.differs_only_under(state.policy, change.domain()) }

  claim if succeeds and change.severity() is some(:allow | :silence) {
    result.suspends_no_more_than(state.policy)
  }

  claim if succeeds and state.policy.has_no_hidden_rules() { result.has_no_hidden_rules() }

  // Accepting what the lists propose never touches a local decision.
  claim if succeeds and change.action is :accept(_) { identical(result.local, state.policy.local) }

  claim if succeeds { change.is_recorded(state, result) }

  Change { admin, action } = change
  var policy = copy state.policy
  match action {
    :decide(domain, severity, reason) => policy.decide(domain, Rule { severity, admin, reason })
    :forget(domain) => policy.forget(domain)
    :accept(proposal) => {
      check_still_proposed(state, proposal)
      rule = Rule { severity: proposal.to, admin }
      policy.adopt(proposal.domain, rule, exemptions(state, proposal))
    }
    :reject(proposal, reason) => {
      check_still_proposed(state, proposal)
      policy.keep(proposal.domain, admin, reason)
    }
  }

  policy
}

fn check_still_proposed(state: State, proposal: Proposal) {
  if proposal_for(state, proposal.domain) != proposal { fail Refusal.outdated_proposal }
}
