// Chooses the rules that are exported to the social server.
import ./domain { tree_key }
import ./policy { Policy, Ruling }

// Each domain comes just before its subdomains.
pub fn exported_rules(policy: Policy) -> List<Ruling> {
  var rows = policy.rulings().filter(ruling => ruling.rule.severity is not :allow)
  rows.sort_by(row => tree_key(row.domain))
  rows
}
