// Chooses the proposals that are accepted together, with one confirmation.
import ./domain { covers, Domain }
import ./follows { Follow }
import ./proposals { Proposal }

const max_proposals = 20_000

// What an administrator asked for. It's kept, so that the batch can be chosen afresh.
pub data Selection { admin: Text, under: Domain?, holds: List<Domain> = [] }

// A batch as it's shown. `left_out` counts all the other open proposals.
pub data Batch {
  selection: Selection,
  proposals: List<Proposal>,
  cut: List<Follow>,
  left_out: Int,
  has_follows_on_record: Bool,
} where has_follows_on_record or cut.is_empty()

// `open` is all the open proposals, in order.
pub fn Selection.choose(self, open: [Proposal]) -> List<Proposal> {
  var chosen = copy open
  if @under is some(top) { chosen.retain(proposal => covers(top, proposal.domain)) }
  chosen.truncate(max_proposals)
  chosen.filter(proposal => not @holds.any(held => holds_back(held, proposal)))
}

// A proposal on a domain above the held one would reach it too.
pub fn holds_back(held: Domain, proposal: Proposal) -> Bool {
  covers(held, proposal.domain) or covers(proposal.domain, held)
}
