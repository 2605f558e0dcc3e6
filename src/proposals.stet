// Where the lists disagree with the policy in force. Proposals are worked out when they're asked
// for, and never stored.
import ./domain { covering_domains, covers, Domain, tree_key }
import ./policy { Policy, Severity }
import ./state { State }

pub data Proposal { domain: Domain, from: Severity, to: Severity }

pub fn proposal_for(state: State, domain: Domain) -> Proposal? {
  // **No second opinion.** A proposed block has 100 trust behind it, from lists that aren't tied.
  claim if state.is_valid() and result is some(proposal) and proposal.to is not :allow {
    state.lists.agree_on(domain, proposal.to)
  }

  // There's a proposal just where the lists and the policy differ, and there's no local decision.
  claim (result is none)
    == (state.policy.is_decided_locally(domain)
      or state.policy.severity(domain) == state.lists.verdict(domain))
  claim if result is some(proposal) {
    proposal
      == Proposal { domain, from: state.policy.severity(domain), to: state.lists.verdict(domain) }
  }

  if state.policy.is_decided_locally(domain) { return none }
  (from, to) = (state.policy.severity(domain), state.lists.verdict(domain))
  if from == to { none } else { Proposal { domain, from, to } }
}

// Each domain comes just before its subdomains.
pub fn open_proposals(state: State, under: Domain? = none) -> List<Proposal> {
  claim every proposal in result { proposal_for(state, proposal.domain) == proposal }

  // An imported rule can outlive the lists that asked for it.
  orphans = state.policy.imported.all().keys().filter(domain => not state.lists.names(domain))
  var domains = state.lists.domains() + orphans
  if under is some(top) { domains.retain(domain => covers(top, domain)) }

  var found = domains.filter_map(domain => proposal_for(state, domain))
  found.sort_by(proposal => tree_key(proposal.domain))
  found
}

// The subdomains that have to stay as they are if a proposal is accepted, because it would take
// them further than the lists ask, or the wrong way.
pub fn exemptions(state: State, proposal: Proposal) -> List<Domain> {
  claim every name in result { not state.policy.is_decided_locally(name) }

  state.lists.domains_under(proposal.domain)
    .filter(name => Standing(state, name).is_exempt_from(proposal))
}

// How a name stands, and how the lists want it to.
data Standing { current: Severity, wanted: Severity, is_local: Bool }

fn Standing.new(state: State, name: Domain) -> Standing {
  ruling = state.policy.ruling(name)
  Standing {
    current: ruling?.rule.severity else :allow,
    wanted: state.lists.verdict(name),
    is_local: ruling?.is_local else false,
  }
}

fn Standing.is_exempt_from(self, proposal: Proposal) -> Bool {
  (current, wanted) = (Int(@current), Int(@wanted))
  is_on_the_way = min(current, wanted) <= Int(proposal.to) <= max(current, wanted)
  not is_on_the_way and not @is_local
}

// Finds the exemptions for a batch. A name can lie under a hundred of its proposals, so each
// standing is looked up just once. That's enough, though the name may move: whatever moves it also
// moves the domains between, so their proposals can only go on in the same direction.
pub type ExemptionFinder { known: Map<Domain, Standing> }

pub fn ExemptionFinder.new(batch: [Proposal]) -> ExemptionFinder {
  known =
    Map.of(batch, it => (it.domain, Standing { current: it.from, wanted: it.to, is_local: false }))
  ExemptionFinder { known }
}

pub spec fn ExemptionFinder.knows_decisions_of(self, policy: Policy) -> Bool {
  every name, standing in @known { standing.is_local == policy.is_decided_locally(name) }
}

// Returns the next proposal's `exemptions`, apart from those that have rules of their own already.
pub fn ExemptionFinder.find(edit self, state: State, proposal: Proposal) -> List<Domain> {
  proved require @knows_decisions_of(state.policy)
  claim @knows_decisions_of(state.policy)
  claim every name in result { not state.policy.is_decided_locally(name) }

  state.lists.domains_under(proposal.domain).filter(name => {
    not state.policy.imported.has(name)
      and @known.get_or_insert_by(name, () => Standing(state, name)).is_exempt_from(proposal)
  })
}

// The domains on which accepting a suspension would cut a follow. A preview of each would take too
// long, so this climbs from each follow until a rule or an exemption would shield it.
pub fn exposed_domains(state: State) -> Set<Domain> {
  named = Set.of(state.lists.domains())
  var exposed = Set<Domain>()
  for follow in state.follows.all() {
    domains = covering_domains(follow.host)
    if domains.any(domain => state.policy.local.has(domain)) { continue }
    for domain in domains {
      has_rule = state.policy.imported.has(domain)
      if not has_rule and not named.has(domain) { continue }  // It can have no proposal.
      if not exposed.add(domain) { break }  // An earlier follow has climbed from here.
      if has_rule or state.lists.verdict(domain) is not :suspend { break }
    }
  }

  exposed
}
