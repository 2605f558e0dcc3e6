// The one path by which the policy changes. A change is previewed first, and one that suspends
// anything goes ahead only if it would still do just what its preview showed.
import ./domain { Domain }
import ./follows { Follow }
import ./policy { Policy, Reason, Rule, Ruling, Severity }
import ./state { State }

pub type Action = decide(Severity, Reason)

pub data Change { admin: Text, domain: Domain, action: Action }

// How the change's domain stands before and after it, and the follows that it cuts.
pub data Preview { change: Change, before: Ruling?, after: Severity, cut: List<Follow> }

pub type Outcome = done(Preview) | unconfirmed(Preview)

pub fn preview(state: State, change: Change) -> Preview {
  policy = policy_after(state, change)
  Preview {
    change,
    before: state.policy.ruling(change.domain),
    after: policy.severity(change.domain),
    cut: state.follows.under(change.domain).filter(follow => policy.suspends(follow.host)),
  }
}

// Makes a change, unless it needs to be confirmed.
pub fn request(edit state: State, change: Change) -> Outcome {
  planned = preview(state, change)
  if planned.needs_confirmation() { return :unconfirmed(planned) }
  state.policy = policy_after(state, change)
  :done(planned)
}

// Makes a change that has been confirmed. If it would now do something else, it has to be
// confirmed again.
pub fn confirm(edit state: State, shown: Preview) -> Outcome {
  current = preview(state, shown.change)
  if current != shown { return :unconfirmed(current) }
  state.policy = policy_after(state, shown.change)
  state.follows.cut(shown.cut)
  :done(current)
}

fn Preview.needs_confirmation(self) -> Bool { @after is :suspend }

fn policy_after(state: State, change: Change) -> Policy {
  Change { admin, domain, action } = change
  var policy = copy state.policy
  match action {
    :decide(severity, reason) => policy.decide(domain, Rule { severity, admin, reason })
  }

  policy
}
