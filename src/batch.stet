// Chooses the proposals that are accepted together, with one confirmation.
import ./domain { covers, Domain }
import ./follows { Follow }
import ./proposals { exposed_domains, Proposal }
import ./state { State }

const max_proposals = 20_000

// A harmless proposal would cut no follow if it were accepted alone.
pub type Scope = every_proposal | harmless

// What an administrator asked for. It's kept, so that the batch can be chosen afresh.
pub data Selection { admin: Text, scope: Scope, under: Domain?, holds: List<Domain> = [] }

// A batch as it's shown. `left_out` counts all the other open proposals.
pub data Batch {
  selection: Selection,
  proposals: List<Proposal>,
  cut: List<Follow>,
  left_out: Int,
  has_follows_on_record: Bool,
} where cut.is_empty() or (has_follows_on_record and selection.scope is not :harmless)

// `open` is all the open proposals, in order.
pub fn Selection.choose(self, state: State, open: [Proposal]) -> List<Proposal> {
  claim result.size <= 20_000
  claim every proposal in result {
    open.has(proposal) and every held in @holds { not holds_back(held, proposal) }
  }

  var chosen = copy open
  if @under is some(top) { chosen.retain(proposal => covers(top, proposal.domain)) }
  if @scope is :harmless {
    exposed = exposed_domains(state)
    chosen.retain(proposal => not (proposal.to is :suspend and exposed.has(proposal.domain)))
  }

  chosen.truncate(max_proposals)
  chosen.filter(proposal => not @holds.any(held => holds_back(held, proposal)))
}

// A proposal on a domain above the held one would reach it too.
pub fn holds_back(held: Domain, proposal: Proposal) -> Bool {
  covers(held, proposal.domain) or covers(proposal.domain, held)
}
