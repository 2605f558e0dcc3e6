// Why the allows that an export leaves out change how no name stands.
part of export

spec fn is_under_block(rows: Rows, name: Domain) -> Bool {
  any domain: Domain {
    covers(domain, name) and rows.get(domain) is some(row) and is_block(row)
  }
}

// Whether a rule has a row, or needs none.
spec fn is_served(ruling: Ruling, rows: Rows) -> Bool {
  rows.has(ruling.domain)
    or (ruling.rule.severity is :allow and every domain: Domain {
      if is_nearest(rows, domain, ruling.domain) { rows.get(domain)?.rule.severity == :allow }
    })
}

spec fn is_nearest(rows: Rows, domain: Domain, name: Domain) -> Bool {
  covers(domain, name) and rows.has(domain) and every other: Domain {
    if covers(other, name) and other.size > domain.size { not rows.has(other) }
  }
}

// `listed` is the rows that were chosen, in any order.
proof fn chosen_rows_are_faithful(policy: Policy, rows: Rows, listed: [Ruling]) {
  require every domain, row in rows { row.domain == domain and policy.has_rule(row) }
  require every ruling: Ruling {
    if policy.has_rule(ruling) { is_served(ruling, rows) }
  }

  require every domain, _ in rows { is_under_block(rows, domain) }
  require every row in listed { rows.get(row.domain) == row }
  require every domain: Domain {
    if rows.get(domain) is some(row) { listed.has(row) }
  }

  require policy.has_no_hidden_rules()
  claim is_faithful_to(listed, policy)

  prove every row in listed { has_block_over(listed, row.domain) } by {
    block_is_listed(rows, listed, row.domain)
  }

  prove every name: Domain {
    every row in listed {
      if settles(listed, row, name) { row.rule.severity == policy.severity(name) }
    }
  } by {
    nearest_row_agrees(policy, rows, row, name)
  }
}

proof fn block_is_listed(rows: Rows, listed: [Ruling], name: Domain) {
  require every domain: Domain {
    if rows.get(domain) is some(row) { row.domain == domain and listed.has(row) }
  }

  claim if is_under_block(rows, name) { has_block_over(listed, name) }
}

proof fn nearest_row_agrees(policy: Policy, rows: Rows, row: Ruling, name: Domain) {
  require every ruling: Ruling {
    if policy.has_rule(ruling) { is_served(ruling, rows) }
  }

  require policy.has_no_hidden_rules(), policy.has_rule(row), rows.get(row.domain) == row
  claim if is_nearest(rows, row.domain, name) { row.rule.severity == policy.severity(name) }

  // The rule that governs the name is that row, or else lies under it and needed none.
  if is_nearest(rows, row.domain, name) {
    prove policy.ruling(name) is not none
    if policy.ruling(name) is some(ruling) {
      prove policy.has_rule(ruling) and is_served(ruling, rows)
      prove ruling.domain.size >= row.domain.size
      prove is_nearest(rows, row.domain, ruling.domain)
      prove ruling == row or not (is_block(ruling) or is_block(row))
    }
  }
}
