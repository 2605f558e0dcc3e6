// The policy that's in force. It has two layers: the administrators' own decisions, and beneath
// them the rules that they've accepted from the lists.
import server/store
import ./domain { covering_domains, covers, Domain }
import ./refusal { Refusal }

part proofs/policy

// From the mildest to the harshest. Only a suspension cuts follows.
pub table Severity | participle: Str {
  allow            | "allowed"
  silence          | "silenced"
  suspend          | "suspended"
}

// Other administrators' terminals will show it.
pub type Reason = Text where not it.chars.any(c => c.is_unsafe_to_print())

pub data Rule { severity: Severity, admin: Text, reason: Reason = "" }

// A rule, and where it comes from.
pub data Ruling { domain: Domain, rule: Rule, is_local: Bool }

type Rules = store.Table<Domain, Rule>

pub type Policy {
  pub readonly local: Rules = store.Table(),
  pub readonly imported: Rules = store.Table(),
}

pub Policy is store.Tables

pub fn Policy.new() -> Policy { Policy {} }

// Returns the rule that governs a name.
pub fn Policy.ruling(self, name: Domain) -> Ruling? {
  claim match result {
    some(found) if found.is_local => nearest(@local, name) == (found.domain, found.rule)
    some(found) =>
      nearest(@local, name) is none and nearest(@imported, name) == (found.domain, found.rule)
    none => nearest(@local, name) is none and nearest(@imported, name) is none
  }

  domains = covering_domains(name)
  if first_ruled(@local, domains) is some((domain, rule)) {
    return Ruling { domain, rule, is_local: true }
  }

  (domain, rule) = try first_ruled(@imported, domains)
  Ruling { domain, rule, is_local: false }
}

pub fn Policy.severity(self, name: Domain) -> Severity {
  // **Local first.** The nearest local decision settles it, whatever has been imported.
  claim every domain: Domain {
    if is_nearest(@local, domain, name) { @local.row(domain)?.severity == result }
  }

  // Where there's none, the nearest imported rule does.
  claim every domain: Domain {
    if not reaches(@local, name) and is_nearest(@imported, domain, name) {
      @imported.row(domain)?.severity == result
    }
  }

  // Nobody is blocked by a rule on an unrelated domain.
  claim result is :allow or (@ruling(name) is some(ruling) and covers(ruling.domain, name))
  claim result is :allow or reaches(@local, name) or reaches(@imported, name)

  @ruling(name)?.rule.severity else :allow
}

pub fn Policy.suspends(self, name: Domain) -> Bool { @severity(name) is :suspend }

pub fn Policy.is_decided_locally(self, name: Domain) -> Bool {
  claim result == reaches(@local, name)

  nearest(@local, name) is not none
}

pub spec fn Policy.has_rule(self, ruling: Ruling) -> Bool {
  rules = if ruling.is_local { @local } else { @imported }
  rules.row(ruling.domain) == ruling.rule
}

pub fn Policy.rulings(self) -> List<Ruling> {
  claim every ruling: Ruling { result.has(ruling) == @has_rule(ruling) }

  @local.all().to_list().map(((domain, rule)) => Ruling { domain, rule, is_local: true })
    + @imported.all().to_list().map(((domain, rule)) => Ruling { domain, rule, is_local: false })
}

spec fn reaches(rules: Rules, name: Domain) -> Bool {
  any domain: Domain { covers(domain, name) and rules.row(domain) is not none }
}

spec fn is_nearest(rules: Rules, domain: Domain, name: Domain) -> Bool {
  covers(domain, name) and rules.row(domain) is not none and every other: Domain {
    if covers(other, name) and other.size > domain.size { rules.row(other) is none }
  }
}

fn nearest(rules: Rules, name: Domain) -> (Domain, Rule)? {
  claim if result is some((found, rule)) { covers(found, name) and rules.row(found) == rule }

  claim every domain: Domain {
    if covers(domain, name) and rules.row(domain) is not none {
      result is some((found, _)) and found.size >= domain.size
    }
  }

  first_ruled(rules, covering_domains(name))
}

fn first_ruled(rules: Rules, domains: [Domain]) -> (Domain, Rule)? {
  for domain in domains {
    if rules.get(domain) is some(rule) { return (domain, rule) }
  }

  none
}

pub fn Policy.imported_under(self, domain: Domain) -> List<Domain> {
  @imported.all().keys().filter(name => covers(domain, name))
}

// Whether every name outside a domain stands as it did before.
pub spec fn Policy.differs_only_under(self, before: Policy, domain: Domain) -> Bool {
  every name: Domain {
    covers(domain, name) or @severity(name) == before.severity(name)
  }
}

pub spec fn Policy.suspends_no_more_than(self, before: Policy) -> Bool {
  every name: Domain {
    if @suspends(name) { before.suspends(name) }
  }
}

// Whether no imported rule lies beneath a local decision, where `forget` could bring it back.
pub spec fn Policy.has_no_hidden_rules(self) -> Bool {
  every decided: Domain {
    every name: Domain {
      if @local.row(decided) is not none and covers(decided, name) { @imported.row(name) is none }
    }
  }
}

// ## Local decisions

// The imported rules that it outranks are removed, so that every rule on record is in force.
pub fn Policy.decide(edit self, domain: Domain, rule: Rule) {
  claim @local.row(domain) == rule and @local.differs_only_at(old @local, domain)
  claim @severity(domain) == rule.severity
  claim if (old self).has_no_hidden_rules() { @has_no_hidden_rules() }
  claim rule.severity is :suspend or @suspends_no_more_than(old self)
  claim @differs_only_under(old self, domain)

  for name in @imported_under(domain) { @imported.remove(name) }
  @local.put(domain, rule)
  prove @differs_only_under(old self, domain)
}

// Decides that a domain and its subdomains stay just as they are.
pub fn Policy.keep(edit self, domain: Domain, admin: Str, reason: Reason) {
  claim @local.row(domain) is not none
  claim @differs_only_under(old self, domain)
  claim every name: Domain { @severity(name) == (old self).severity(name) }
  claim if (old self).has_no_hidden_rules() { @has_no_hidden_rules() }

  before = copy self
  names = @imported_under(domain) + [domain]
  for at, name in names {
    invariant @has_made_local(before, names[..at])

    @imported.remove(name)
    @local.put(name, Rule { severity: before.severity(name), admin, reason })
  }

  prove @has_made_local(before, names)
  prove before.is_branch(domain, names)
  prove every name: Domain { @severity(name) == before.severity(name) } by {
    keeping_changes_nothing(before, self, domain, names, name)
  }
}

// If no wider decision takes over, the domain stays as it is until a review changes it.
pub fn Policy.forget(edit self, domain: Domain) {
  claim @local.row(domain) is none and @local.differs_only_at(old @local, domain)
  claim @differs_only_under(old self, domain)
  claim if (old self).has_no_hidden_rules() { @has_no_hidden_rules() }

  // So it's enough to look at the domain itself, to tell whether anything is newly suspended.
  claim if (old self).has_no_hidden_rules() {
    @suspends_no_more_than(old self) or (@suspends(domain) and not (old self).suspends(domain))
  }

  rule = @local.get(domain) else fail Refusal.no_such_decision
  @local.remove(domain)
  if not @is_decided_locally(domain) { @adopt(domain, rule, exempt: []) }
}

// ## Imported rules

// The subdomains in `exempt` get rules that keep them as they are.
pub fn Policy.adopt(edit self, domain: Domain, rule: Rule, exempt: [Domain]) {
  require exempt.all(name => covers(domain, name))
  claim identical(@local, old @local)
  claim @is_decided_locally(domain) or @severity(domain) == rule.severity
  claim rule.severity is :suspend or @suspends_no_more_than(old self)
  claim @differs_only_under(old self, domain)
  claim every name: Domain {
    name == domain or exempt.has(name) or @imported.row(name) == (old @imported).row(name)
  }

  claim every name in exempt {
    name == domain or @severity(name) == (old self).severity(name)
  }

  for at, name in exempt {
    invariant every other: Domain { @severity(other) == (old self).severity(other) }
    invariant every done in exempt[..at] { @imported.row(done) is not none }

    @imported.put(name, @ruling(name)?.rule else Rule { ..rule, severity: :allow })
  }

  // A block that's lifted leaves no rule behind, unless it's now an exception to a wider one.
  @imported.remove(domain)
  if @severity(domain) != rule.severity { @imported.put(domain, rule) }
}
