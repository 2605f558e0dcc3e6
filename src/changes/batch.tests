import random

// A chain of six domains, each of which also has a subdomain to the side.
fn nested_name(at: Size) -> Domain { "{"b.".repeat(at % 2)}{"a.".repeat(at / 2)}bad.example" }

test "a batch spares just the subdomains that a review does, however deeply they're nested" (
  seed: u32,
) {
  var state = state_with(""), rng = random.new(seed)
  for round in 0..30 {
    if round % 3 == 0 { state.policy = Policy() }
    var text = ""
    for at in 0..12 {
      entry = Severity.all.get(rng.below(4))
      if entry is some(severity) { text += "{nested_name(at)} {severity.name}\n" }
    }

    publish(edit state, text)
    shown = preview_batch(state, Selection { admin: "ada", scope: :every_proposal, under: none })
    var batched = copy state
    expect confirm_batch(edit batched, shown) == :done(shown)
    for Proposal { domain, .. } in shown.proposals {
      if proposal_for(state, domain) is not none { accept(edit state, domain) }
    }

    expect batched.policy.rulings() == state.policy.rulings()
  }
}
