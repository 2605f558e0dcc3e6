// Chooses the rules that are exported to the social server. It reads them as an edition, so each
// name there stands as the nearest row that covers it says.
import ./domain { covering_domains, covers, Domain, tree_key }
import ./policy { Policy, Ruling, Severity }

part proofs/export

type Rows = Map<Domain, Ruling>

// Each domain comes just before its subdomains.
pub fn exported_rules(policy: Policy) -> List<Ruling> {
  // Each row is a rule in force, and no domain has two.
  claim every row in result { policy.has_rule(row) }
  claim result.all_distinct(row => row.domain)

  // State.rules proves that there are never hidden rules.
  claim if policy.has_no_hidden_rules() { is_faithful_to(result, policy) }

  rows = choose_rows(policy)
  sorted = rows.values().sorted_by(row => tree_key(row.domain))

  prove if policy.has_no_hidden_rules() { is_faithful_to(sorted, policy) } by {
    chosen_rows_are_faithful(policy, rows, sorted)
  }

  sorted
}

spec fn is_faithful_to(rows: [Ruling], policy: Policy) -> Bool {
  has_every_block = every ruling: Ruling {
    if policy.has_rule(ruling) and is_block(ruling) { rows.has(ruling) }
  }

  // An allow is there only as an exception to a block.
  has_no_stray_allow = every row in rows { has_block_over(rows, row.domain) }

  // **Just as here.** Each name stands by its nearest row as it does in the policy.
  nearest_rows_agree = every name: Domain {
    every row in rows {
      if settles(rows, row, name) { row.rule.severity == policy.severity(name) }
    }
  }

  // A name that no row covers is allowed.
  covers_every_blocked_name = every name: Domain {
    policy.severity(name) is :allow or has_block_over(rows, name)
  }

  has_every_block and has_no_stray_allow and nearest_rows_agree and covers_every_blocked_name
}

spec fn is_block(ruling: Ruling) -> Bool { ruling.rule.severity is not :allow }

spec fn has_block_over(rows: [Ruling], name: Domain) -> Bool {
  any row in rows { is_block(row) and covers(row.domain, name) }
}

spec fn settles(rows: [Ruling], row: Ruling, name: Domain) -> Bool {
  covers(row.domain, name) and every other in rows {
    if covers(other.domain, name) { other.domain.size <= row.domain.size }
  }
}

fn choose_rows(policy: Policy) -> Rows {
  claim every domain, row in result { row.domain == domain and policy.has_rule(row) }
  claim if policy.has_no_hidden_rules() {
    every domain, _ in result { is_under_block(result, domain) }
  }

  claim every ruling: Ruling {
    if policy.has_rule(ruling) { is_served(ruling, result) }
  }

  // The wider rules go first, since their rows decide which allows need one.
  var rulings = policy.rulings()
  rulings.sort_by_int(ruling => ruling.domain.size)

  var rows = Rows()
  for at, ruling in rulings {
    invariant every domain, row in rows { row.domain == domain and policy.has_rule(row) }
    invariant if policy.has_no_hidden_rules() {
      every domain, _ in rows { is_under_block(rows, domain) }
    }

    invariant every done in rulings[..at] { is_served(done, rows) }

    above = nearest_severity(rows, ruling.domain)
    if needs_row(ruling.rule.severity, above) { rows[ruling.domain] = ruling }
  }

  rows
}

// An allow is left out, unless the nearest row above it would then block it.
fn needs_row(severity: Severity, above: Severity) -> Bool {
  severity is not :allow or above is not :allow
}

// How a name stands by these rows.
fn nearest_severity(rows: Rows, name: Domain) -> Severity {
  claim every domain: Domain {
    if is_nearest(rows, domain, name) { rows.get(domain)?.rule.severity == result }
  }

  claim result is :allow or any domain: Domain {
    covers(domain, name) and rows.get(domain)?.rule.severity == result
  }

  for domain in covering_domains(name) {
    if rows.get(domain) is some(row) { return row.rule.severity }
  }

  :allow
}
