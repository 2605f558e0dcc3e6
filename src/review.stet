// One administrator's way through the proposals that were open when they began.
import ./domain { Domain }
import ./proposals { Proposal, proposal_for }
import ./state { State }

pub type Review {
  pub readonly agenda: List<Domain>,
  pub readonly passed: Size = 0,
  pub readonly shown: Proposal? = none,
}

pub fn Review.new(proposals: [Proposal]) -> Review {
  Review { agenda: proposals.map(proposal => proposal.domain) }
}

// Moves to the next proposal that hasn't been settled meanwhile, as it now stands.
pub fn Review.advanced(self, state: State) -> Review {
  claim if result.shown is some(proposal) { proposal_for(state, proposal.domain) == proposal }

  for at in @passed..@agenda.size {
    if proposal_for(state, @agenda[at]) is some(shown) {
      return Review { ..self, passed: at + 1, shown }
    }
  }

  Review([])
}
