// Chooses the rules that are exported to the social server. It reads them as an edition, so each
// name there stands as the nearest row that covers it says.
import ./domain { covering_domains, Domain, tree_key }
import ./policy { Policy, Ruling }

type Rows = Map<Domain, Ruling>

// Each domain comes just before its subdomains.
pub fn exported_rules(policy: Policy) -> List<Ruling> {
  // The wider rules go first, since their rows decide which allows need one.
  var rulings = policy.rulings()
  rulings.sort_by_int(ruling => ruling.domain.size)

  var rows = Rows()
  for ruling in rulings {
    if needs_row(ruling, rows) { rows[ruling.domain] = ruling }
  }

  rows.values().sorted_by(row => tree_key(row.domain))
}

// An allow is left out, unless a wider row would then cut follows that nobody was shown, or let a
// list override our decision.
fn needs_row(ruling: Ruling, rows: Rows) -> Bool {
  if ruling.rule.severity is not :allow { return true }
  wider = nearest_row(rows, ruling.domain) else return false
  match wider.rule.severity {
    :suspend => true
    :silence => ruling.is_local and not wider.is_local
    :allow => false
  }
}

fn nearest_row(rows: Rows, name: Domain) -> Ruling? {
  for domain in covering_domains(name) {
    if rows.get(domain) is some(row) { return row }
  }

  none
}
