// The one path by which the policy changes. A change is previewed first, and one that suspends
// anything goes ahead only if it would still do just what its preview showed. So does any batch.
import ./batch { Batch, holds_back, Selection }
import ./domain { covers, Domain }
import ./follows { Follow }
import ./policy { Policy, Reason, Rule, Ruling, Severity }
import ./proposals { ExemptionFinder, exemptions, open_proposals, Proposal, proposal_for }
import ./refusal { Refusal }
import ./state { State }

pub type Action =
  | decide(Domain, Severity, Reason)
  | forget(Domain)
  | accept(Proposal)
  | reject(Proposal, Reason)

pub data Change { admin: Text, action: Action }

pub fn Change.domain(self) -> Domain {
  match @action {
    :decide(domain, _, _) | :forget(domain) => domain
    :accept(proposal) | :reject(proposal, _) => proposal.domain
  }
}

// The severity that it sets, if it sets one.
fn Change.severity(self) -> Severity? {
  match @action {
    :decide(_, severity, _) => severity
    :accept(proposal) => proposal.to
    :forget(_) | :reject(_, _) => none
  }
}

// Whether a policy has the local decisions that this change should leave. An acceptance leaves its
// exemptions as they stood.
spec fn Change.is_recorded(self, before: State, policy: Policy) -> Bool {
  keeps_the_rest = policy.local.differs_only_at(before.policy.local, @domain())
  match @action {
    :decide(domain, severity, _) =>
      policy.local.row(domain)?.severity == severity and keeps_the_rest
    :forget(domain) => policy.local.row(domain) is none and keeps_the_rest
    :reject(proposal, _) => policy.local.row(proposal.domain) is not none
    :accept(proposal) => every name in exemptions(before, proposal) {
      name == proposal.domain or policy.severity(name) == before.policy.severity(name)
    }
  }
}

pub data Preview {
  change: Change,
  before: Ruling?,          // the rule that governs the change's domain now
  after: Severity,          // how the domain would stand
  overruled: List<Domain>,  // the imported rules that a decision would replace
  cut: List<Follow>,
}

pub type Outcome<T> = done(T) | unconfirmed(T)

pub fn preview(state: State, change: Change) -> Preview {
  // A change is refused only if there's nothing to forget, or its proposal no longer stands.
  claim succeeds == match change.action {
    :decide(_, _, _) => true
    :forget(domain) => state.policy.local.row(domain) is not none
    :accept(proposal) | :reject(proposal, _) => proposal_for(state, proposal.domain) == proposal
  }

  claim if succeeds { result.change == change }
  claim if succeeds and change.severity() is some(asked) { result.after == asked }

  compare(state, change, policy_after(state, change))
}

fn compare(state: State, change: Change, policy: Policy) -> Preview {
  claim result.change == change
  claim every follow: Follow {
    result.cut.has(follow)
      == (state.follows.has(follow)
        and covers(change.domain(), follow.host)
        and policy.suspends(follow.host))
  }

  domain = change.domain()
  Preview {
    change,
    before: state.policy.ruling(domain),
    after: policy.severity(domain),
    overruled: if change.action is :decide(_, _, _) {
      state.policy.imported_under(domain)
    } else {
      []
    },
    cut: state.follows.under(domain).filter(follow => policy.suspends(follow.host)),
  }
}

// Makes a change, unless it needs to be confirmed.
pub fn request(edit state: State, change: Change) -> Outcome<Preview> {
  // No follow is cut without a confirmation.
  claim identical(state.follows, old state.follows)

  // Nor is any name suspended without one. State.rules proves that there are never hidden rules.
  claim if change.action is not :forget(_) or (old state).policy.has_no_hidden_rules() {
    state.policy.suspends_no_more_than(old state.policy)
  }

  claim if change.action is :accept(_) { identical(state.policy.local, old state.policy.local) }
  claim state.policy.differs_only_under(old state.policy, change.domain())

  claim if succeeds and result is :done(_) { change.is_recorded(old state, state.policy) }
  claim if preview(old state, change) fails _ { fails }

  // It does what its preview says, or else returns that preview and changes nothing.
  claim if preview(old state, change) returns planned {
    succeeds and match result {
      :done(done) => done == planned and state.policy.severity(change.domain()) == planned.after
      :unconfirmed(shown) =>
        shown == planned and shown.after is :suspend and identical(state, old state)
    }
  }

  policy = policy_after(state, change)
  planned = compare(state, change, policy)
  if planned.needs_confirmation() { return :unconfirmed(planned) }
  state.policy = policy
  :done(planned)
}

// Makes a change that has been confirmed. If it would now do something else, it has to be
// confirmed again.
pub fn confirm(edit state: State, shown: Preview) -> Outcome<Preview> {
  // **Exactly those shown.** The follows that were shown are removed, and no others.
  claim if succeeds and result is :done(_) {
    every follow: Follow {
      state.follows.has(follow) == ((old state).follows.has(follow) and not shown.cut.has(follow))
    }
  } else {
    identical(state, old state)
  }

  // They're all the follows under the domain whose hosts end up suspended, and no bystander's.
  claim if succeeds and result is :done(_) {
    every follow: Follow {
      shown.cut.has(follow)
        == ((old state).follows.has(follow)
          and covers(shown.change.domain(), follow.host)
          and state.policy.suspends(follow.host))
    }
  }

  claim if preview(old state, shown.change) fails _ { fails }

  // Otherwise it does go ahead, unless a new preview would differ, and then it returns that one.
  claim if preview(old state, shown.change) returns current {
    succeeds and result == if current == shown { :done(shown) } else { :unconfirmed(current) }
  }

  claim if succeeds and result is :done(_) {
    state.policy.severity(shown.change.domain()) == shown.after
      and shown.change.is_recorded(old state, state.policy)
  }

  claim if shown.change.action is :accept(_) {
    identical(state.policy.local, old state.policy.local)
  }

  claim state.policy.differs_only_under(old state.policy, shown.change.domain())

  policy = policy_after(state, shown.change)
  current = compare(state, shown.change, policy)
  if current != shown { return :unconfirmed(current) }
  state.policy = policy
  state.follows.cut(shown.cut)
  :done(current)
}

fn Preview.needs_confirmation(self) -> Bool {
  match @change.action {
    :decide(_, _, _) | :accept(_) => @change.severity() == :suspend
    :forget(_) => @after is :suspend and @before?.rule.severity != :suspend
    :reject(_, _) => false
  }
}

fn policy_after(state: State, change: Change) -> Policy {
  // **No bystanders.** A change reaches only its domain and that domain's subdomains.
  claim if succeeds { result.differs_only_under(state.policy, change.domain()) }

  claim if succeeds and change.severity() is some(:allow | :silence) {
    result.suspends_no_more_than(state.policy)
  }

  claim if succeeds and state.policy.has_no_hidden_rules() { result.has_no_hidden_rules() }

  // Accepting what the lists propose never touches a local decision.
  claim if succeeds and change.action is :accept(_) { identical(result.local, state.policy.local) }

  claim if succeeds { change.is_recorded(state, result) }

  Change { admin, action } = change
  var policy = copy state.policy
  match action {
    :decide(domain, severity, reason) => policy.decide(domain, Rule { severity, admin, reason })
    :forget(domain) => policy.forget(domain)
    :accept(proposal) => {
      check_still_proposed(state, proposal)
      rule = Rule { severity: proposal.to, admin }
      policy.adopt(proposal.domain, rule, exemptions(state, proposal))
    }
    :reject(proposal, reason) => {
      check_still_proposed(state, proposal)
      policy.keep(proposal.domain, admin, reason)
    }
  }

  policy
}

fn check_still_proposed(state: State, proposal: Proposal) {
  if proposal_for(state, proposal.domain) != proposal { fail Refusal.outdated_proposal }
}

// ## Batches

pub fn preview_batch(state: State, selection: Selection) -> Batch { plan_batch(state, selection).0 }

// Returns the rest of a batch, once a domain is held. Nothing joins it, since whoever has read the
// batch once wouldn't look for that.
pub fn preview_hold(state: State, shown: Batch, held: Domain) -> Batch {
  claim if succeeds {
    result.selection.holds == shown.selection.holds + [held]
      and result.selection.scope == shown.selection.scope
      and every proposal in result.proposals { shown.proposals.has(proposal) }
  }

  if not shown.proposals.any(proposal => holds_back(held, proposal)) { fail Refusal.nothing_held }
  selection = Selection { ..shown.selection, holds: shown.selection.holds + [held] }
  plan_batch(state, selection, among: Set.of(shown.proposals)).0
}

// Accepts a batch that has been confirmed. If it would now have other proposals or cut other
// follows, it has to be confirmed again.
pub fn confirm_batch(edit state: State, shown: Batch) -> Outcome<Batch> {
  // **Exactly those shown,** and they're all the follows whose hosts end up suspended.
  claim if result is :done(_) {
    every follow: Follow {
      state.follows.has(follow) == ((old state).follows.has(follow) and not shown.cut.has(follow))
        and shown.cut.has(follow)
          == ((old state).follows.has(follow) and state.policy.suspends(follow.host))
    }
  } else {
    identical(state, old state)
  }

  // It goes ahead just if the same proposals and follows would be shown now.
  claim if preview_batch(old state, shown.selection) returns current {
    (result is :done(_)) == (current.proposals == shown.proposals and current.cut == shown.cut)
  }

  claim if result is :done(_) {
    differs_only_by(state.policy, old state.policy, shown.proposals)
      and every proposal in shown.proposals { proposal_for(old state, proposal.domain) == proposal }
  }

  // **Local first.** No local decision is altered or overridden.
  claim identical(state.policy.local, old state.policy.local)
  claim every name: Domain {
    if state.policy.is_decided_locally(name) {
      state.policy.severity(name) == (old state).policy.severity(name)
    }
  }

  // **Held.** A held domain and its subdomains stand as they did, and lose no follow.
  claim every held in shown.selection.holds {
    every name: Domain {
      if covers(held, name) {
        state.policy.severity(name) == (old state).policy.severity(name)
      }
    }
  }

  claim every held in shown.selection.holds {
    every follow: Follow {
      if (old state).is_valid() and covers(held, follow.host) {
        state.follows.has(follow) == (old state).follows.has(follow)
      }
    }
  }

  // **Harmless.** This rests on Batch's `where`, which is checked whenever one is made.
  claim if shown.selection.scope is :harmless {
    every follow: Follow { state.follows.has(follow) == (old state).follows.has(follow) }
  }

  (current, policy) = plan_batch(state, shown.selection)
  if current.proposals != shown.proposals or current.cut != shown.cut {
    return :unconfirmed(current)
  }

  state.policy = policy
  state.follows.cut(shown.cut)
  :done(current)
}

// Returns a batch, and the policy that it would leave.
fn plan_batch(state: State, selection: Selection, among: Set<Proposal>? = none) -> (Batch, Policy) {
  open = open_proposals(state)
  var proposals = selection.choose(state, open)
  if among is some(seen) { proposals.retain(proposal => seen.has(proposal)) }
  policy = policy_after_all(state, selection.admin, proposals)
  batch = Batch {
    selection,
    proposals,
    cut: state.follows.all().filter(follow => policy.suspends(follow.host)),
    left_out: open.size - proposals.size,
    has_follows_on_record: not state.follows.is_empty(),
  }

  (batch, policy)
}

// Accepts open proposals in turn, as a review would, apart from those that an earlier one settles.
fn policy_after_all(state: State, admin: Str, proposals: [Proposal]) -> Policy {
  proved require every proposal in proposals {
    not state.policy.is_decided_locally(proposal.domain)
  }

  claim identical(result.local, state.policy.local)
  claim differs_only_by(result, state.policy, proposals)
  claim if state.policy.has_no_hidden_rules() { result.has_no_hidden_rules() }

  var draft = copy state, finder = ExemptionFinder(proposals)
  for proposal in proposals {
    invariant finder.knows_decisions_of(draft.policy)
    invariant if state.policy.has_no_hidden_rules() { draft.policy.has_no_hidden_rules() }

    if draft.policy.severity(proposal.domain) == proposal.to { continue }
    exempt = finder.find(draft, proposal)
    draft.policy.adopt(proposal.domain, Rule { severity: proposal.to, admin }, exempt)
  }

  draft.policy
}

// Whether each name that has changed is under one of these proposals, and each that's newly
// suspended is under one to suspend.
spec fn differs_only_by(after: Policy, before: Policy, proposals: [Proposal]) -> Bool {
  every name: Domain {
    after.severity(name) == before.severity(name) or any proposal in proposals {
      covers(proposal.domain, name) and (proposal.to is :suspend or not after.suspends(name))
    }
  }
}
