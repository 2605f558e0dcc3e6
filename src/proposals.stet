// Where the lists disagree with the policy in force. Proposals are worked out when they're asked
// for, and never stored.
import ./domain { covers, Domain, tree_key }
import ./policy { Severity }
import ./state { State }

pub data Proposal { domain: Domain, from: Severity, to: Severity }

pub fn proposal_for(state: State, domain: Domain) -> Proposal? {
  // **No second opinion.** A proposed block has 100 trust behind it, from lists that aren't tied.
  claim if state.is_valid() and result is some(proposal) and proposal.to is not :allow {
    state.lists.agree_on(domain, proposal.to)
  }

  // There's a proposal just where the lists and the policy differ, and there's no local decision.
  claim (result is none)
    == (state.policy.is_decided_locally(domain)
      or state.policy.severity(domain) == state.lists.verdict(domain))
  claim if result is some(proposal) {
    proposal
      == Proposal { domain, from: state.policy.severity(domain), to: state.lists.verdict(domain) }
  }

  if state.policy.is_decided_locally(domain) { return none }
  (from, to) = (state.policy.severity(domain), state.lists.verdict(domain))
  if from == to { none } else { Proposal { domain, from, to } }
}

// Each domain comes just before its subdomains.
pub fn open_proposals(state: State, under: Domain? = none) -> List<Proposal> {
  claim every proposal in result { proposal_for(state, proposal.domain) == proposal }

  // An imported rule can outlive the lists that asked for it.
  orphans =
    state.policy.imported.all().keys().filter(domain => not state.lists.has_ever_listed(domain))
  var domains = state.lists.domains() + orphans
  if under is some(top) { domains.retain(domain => covers(top, domain)) }

  var found = domains.filter_map(domain => proposal_for(state, domain))
  found.sort_by(proposal => tree_key(proposal.domain))
  found
}

// The subdomains that have to stay as they are if a proposal is accepted, because it would take
// them further than the lists ask, or the wrong way.
pub fn exemptions(state: State, proposal: Proposal) -> List<Domain> {
  claim every name in result { not state.policy.is_decided_locally(name) }

  state.lists.domains_under(proposal.domain)
    .filter(name => Standing(state, name).is_exempt_from(proposal))
}

// How a name stands, and how the lists want it to.
pub data Standing { current: Severity, wanted: Severity, is_local: Bool }

pub fn Standing.new(state: State, name: Domain) -> Standing {
  ruling = state.policy.ruling(name)
  Standing {
    current: ruling?.rule.severity else :allow,
    wanted: state.lists.verdict(name),
    is_local: ruling?.is_local else false,
  }
}

pub fn Standing.is_exempt_from(self, proposal: Proposal) -> Bool {
  (current, wanted) = (Int(@current), Int(@wanted))
  is_on_the_way = min(current, wanted) <= Int(proposal.to) <= max(current, wanted)
  not is_on_the_way and not @is_local
}
