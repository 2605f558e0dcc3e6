// Accepts many proposals with one confirmation. `preview_batch` shows a batch, `preview_hold`
// narrows it, and `confirm_batch` carries it out. Each starts from `plan_batch`, which chooses the
// proposals and then accepts them on a draft of the policy.
part of changes

const max_proposals = 20_000

// A harmless proposal would cut no follow if it were accepted alone.
pub type Scope = every_proposal | harmless

// What an administrator asked for. It's kept, so that the batch can be chosen afresh.
pub data Selection { admin: Text, scope: Scope, under: Domain?, holds: List<Domain> = [] }

// A batch as it's shown. `left_out` counts all the other open proposals.
pub data Batch {
  selection: Selection,
  proposals: List<Proposal>,
  cut: List<Follow>,
  left_out: Int,
  has_follows_on_record: Bool,
} where cut.is_empty() or (has_follows_on_record and selection.scope is not :harmless)

// ## Showing and confirming

pub fn preview_batch(state: State, selection: Selection) -> Batch { plan_batch(state, selection).0 }

// Returns the rest of a batch, once a domain is held. Nothing joins it, since whoever has read the
// batch once wouldn't look for that.
pub fn preview_hold(state: State, shown: Batch, held: Domain) -> Batch {
  claim if succeeds {
    result.selection.holds == shown.selection.holds + [held]
      and result.selection.scope == shown.selection.scope
      and every proposal in result.proposals { shown.proposals.has(proposal) }
  }

  if not shown.proposals.any(proposal => holds_back(held, proposal)) { fail Refusal.nothing_held }
  selection = Selection { ..shown.selection, holds: shown.selection.holds + [held] }
  plan_batch(state, selection, among: Set.of(shown.proposals)).0
}

// Accepts a batch that has been confirmed. If it would now have other proposals or cut other
// follows, it has to be confirmed again.
pub fn confirm_batch(edit state: State, shown: Batch) -> Outcome<Batch> {
  // **Exactly those shown,** and they're all the follows whose hosts end up suspended.
  claim if result is :done(_) {
    every follow: Follow {
      state.follows.has(follow) == ((old state).follows.has(follow) and not shown.cut.has(follow))
        and shown.cut.has(follow)
          == ((old state).follows.has(follow) and state.policy.suspends(follow.host))
    }
  } else {
    identical(state, old state)
  }

  // It goes ahead just if the same proposals and follows would be shown now.
  claim if preview_batch(old state, shown.selection) returns current {
    (result is :done(_)) == (current.proposals == shown.proposals and current.cut == shown.cut)
  }

  claim if result is :done(_) {
    differs_only_by(state.policy, old state.policy, shown.proposals)
      and every proposal in shown.proposals { proposal_for(old state, proposal.domain) == proposal }
  }

  // **Local first.** No local decision is altered or overridden.
  claim identical(state.policy.local, old state.policy.local)
  claim every name: Domain {
    if state.policy.is_decided_locally(name) {
      state.policy.severity(name) == (old state).policy.severity(name)
    }
  }

  // **Held.** A held domain and its subdomains stand as they did, and lose no follow.
  claim every held in shown.selection.holds {
    every name: Domain {
      if covers(held, name) {
        state.policy.severity(name) == (old state).policy.severity(name)
      }
    }
  }

  claim every held in shown.selection.holds {
    every follow: Follow {
      if (old state).is_valid() and covers(held, follow.host) {
        state.follows.has(follow) == (old state).follows.has(follow)
      }
    }
  }

  // **Harmless.** This rests on Batch's `where`, which is checked whenever one is made.
  claim if shown.selection.scope is :harmless {
    every follow: Follow { state.follows.has(follow) == (old state).follows.has(follow) }
  }

  (current, policy) = plan_batch(state, shown.selection)
  if current.proposals != shown.proposals or current.cut != shown.cut {
    return :unconfirmed(current)
  }

  state.policy = policy
  state.follows.cut(shown.cut)
  :done(current)
}

// Returns a batch, and the policy that it would leave.
fn plan_batch(state: State, selection: Selection, among: Set<Proposal>? = none) -> (Batch, Policy) {
  open = open_proposals(state)
  var proposals = selection.choose(state, open)
  if among is some(seen) { proposals.retain(proposal => seen.has(proposal)) }
  policy = policy_after_all(state, selection.admin, proposals)
  batch = Batch {
    selection,
    proposals,
    cut: state.follows.all().filter(follow => policy.suspends(follow.host)),
    left_out: open.size - proposals.size,
    has_follows_on_record: not state.follows.is_empty(),
  }

  (batch, policy)
}

// ## Choosing the proposals

// `open` is all the open proposals, in order.
fn Selection.choose(self, state: State, open: [Proposal]) -> List<Proposal> {
  claim result.size <= 20_000
  claim every proposal in result {
    open.has(proposal) and every held in @holds { not holds_back(held, proposal) }
  }

  var chosen = copy open
  if @under is some(top) { chosen.retain(proposal => covers(top, proposal.domain)) }
  if @scope is :harmless {
    exposed = exposed_domains(state)
    chosen.retain(proposal => not (proposal.to is :suspend and exposed.has(proposal.domain)))
  }

  chosen.truncate(max_proposals)
  chosen.filter(proposal => not @holds.any(held => holds_back(held, proposal)))
}

// A proposal on a domain above the held one would reach it too.
fn holds_back(held: Domain, proposal: Proposal) -> Bool {
  covers(held, proposal.domain) or covers(proposal.domain, held)
}

// The domains on which accepting a suspension would cut a follow. A preview of each would take too
// long, so this climbs from each follow until a rule or an exemption would shield it.
fn exposed_domains(state: State) -> Set<Domain> {
  named = Set.of(state.lists.domains())
  var exposed = Set<Domain>()
  for follow in state.follows.all() {
    domains = covering_domains(follow.host)
    if domains.any(domain => state.policy.local.has(domain)) { continue }
    for domain in domains {
      has_rule = state.policy.imported.has(domain)
      if not has_rule and not named.has(domain) { continue }  // It can have no proposal.
      if not exposed.add(domain) { break }  // An earlier follow has climbed from here.
      if has_rule or state.lists.verdict(domain) is not :suspend { break }
    }
  }

  exposed
}

// ## Accepting them

// Accepts open proposals in turn, as a review would, apart from those that an earlier one settles.
fn policy_after_all(state: State, admin: Str, proposals: [Proposal]) -> Policy {
  proved require every proposal in proposals {
    not state.policy.is_decided_locally(proposal.domain)
  }

  claim identical(result.local, state.policy.local)
  claim differs_only_by(result, state.policy, proposals)
  claim if state.policy.has_no_hidden_rules() { result.has_no_hidden_rules() }

  var draft = copy state, finder = ExemptionFinder(proposals)
  for proposal in proposals {
    // Accepting makes no local decision, so what the finder remembers of those stays true.
    invariant finder.knows_decisions_of(draft.policy)
    invariant if state.policy.has_no_hidden_rules() { draft.policy.has_no_hidden_rules() }

    if draft.policy.severity(proposal.domain) == proposal.to { continue }
    exempt = finder.find(draft, proposal)
    draft.policy.adopt(proposal.domain, Rule { severity: proposal.to, admin }, exempt)
  }

  draft.policy
}

// Whether each name that has changed is under one of these proposals, and each that's newly
// suspended is under one to suspend.
spec fn differs_only_by(after: Policy, before: Policy, proposals: [Proposal]) -> Bool {
  every name: Domain {
    after.severity(name) == before.severity(name) or any proposal in proposals {
      covers(proposal.domain, name) and (proposal.to is :suspend or not after.suspends(name))
    }
  }
}

// Finds the exemptions for a batch. A name can lie under a hundred of its proposals, so each
// standing is looked up just once. That's enough, though the name may move: whatever moves it also
// moves the domains between, so their proposals can only go on in the same direction.
type ExemptionFinder { known: Map<Domain, Standing> }

fn ExemptionFinder.new(batch: [Proposal]) -> ExemptionFinder {
  known =
    Map.of(batch, it => (it.domain, Standing { current: it.from, wanted: it.to, is_local: false }))
  ExemptionFinder { known }
}

spec fn ExemptionFinder.knows_decisions_of(self, policy: Policy) -> Bool {
  every name, standing in @known { standing.is_local == policy.is_decided_locally(name) }
}

// Returns the next proposal's `exemptions`, apart from those that have rules of their own already.
fn ExemptionFinder.find(edit self, state: State, proposal: Proposal) -> List<Domain> {
  proved require @knows_decisions_of(state.policy)
  claim @knows_decisions_of(state.policy)
  claim every name in result { not state.policy.is_decided_locally(name) }

  state.lists.domains_under(proposal.domain).filter(name => {
    not state.policy.imported.has(name)
      and @known.get_or_insert_by(name, () => Standing(state, name)).is_exempt_from(proposal)
  })
}
