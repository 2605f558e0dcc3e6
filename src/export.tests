// Reads exports back as the social server would, which is as the console reads an edition.
import ./edition { Edition }
import ./policy { Rule, Severity }
import ./screens

// Each is under the one before it.
const branch: List<Domain> = [
  "bad.example", "c.bad.example", "b.c.bad.example", "a.b.c.bad.example",
]

fn read_back(policy: Policy) -> Map<Domain, Severity> {
  reply = screens.csv_export(exported_rules(policy))
  lines = reply.lines().filter_map(line => line.strip_prefix("  "))
  entries = Edition.parse(lines.join("\n")).entries
  expect lines.size == 1 + entries.size
  entries
}

// Whether each name stands by its nearest row as it does in the policy.
fn is_faithful(entries: Map<Domain, Severity>, policy: Policy) -> Bool {
  for depth, name in branch {
    nearest = branch[..depth + 1].filter_map(domain => entries.get(domain)).last()
    if (nearest else :allow) != policy.severity(name) { return false }
  }

  true
}

test "however a branch stands, so does its export, with every block and no needless allow" {
  first_local = each(0..=branch.size)
  var policy = Policy()
  for depth, domain in branch {
    severity = Severity.all.get(each(0..=3)) else continue
    policy.decide(domain, Rule { severity, admin: "ada" })
    if depth < first_local { policy.forget(domain) }
  }

  entries = read_back(policy)
  expect is_faithful(entries, policy)
  for ruling in policy.rulings() {
    expect ruling.rule.severity is :allow or entries.has(ruling.domain)
  }

  for domain, severity in entries {
    expect policy.rulings().any(it => it.domain == domain and it.rule.severity == severity)
    var others = copy entries
    others.swap_remove(domain)
    expect severity is not :allow or not is_faithful(others, policy)
  }
}

test "an allow that only resembles a blocked name gets no row" {
  var policy = Policy()
  policy.decide("bad.example", Rule { severity: :suspend, admin: "ada" })
  policy.decide(each("notbad.example", "bad.example.org"), Rule { severity: :allow, admin: "ada" })
  expect read_back(policy).keys() == ["bad.example"]
}
