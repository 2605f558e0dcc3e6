// One administrator's way through the proposals that were open when they began.
import ./domain { Domain }
import ./proposals { Proposal, proposal_for }
import ./state { State }

pub type Review {
  pub readonly agenda: List<Domain>,
  pub readonly passed: Size = 0,
  pub readonly shown: Proposal? = none,
}

pub fn Review.new(proposals: [Proposal]) -> Review {
  Review { agenda: proposals.map(proposal => proposal.domain) }
}

// Moves to the next proposal that hasn't been settled meanwhile, and returns it as it now stands.
pub fn Review.advance(edit self, state: State) -> Proposal? {
  @shown = none
  while @shown is none and @passed < @agenda.size {
    @shown = proposal_for(state, @agenda[@passed])
    @passed += 1
  }

  @shown
}
