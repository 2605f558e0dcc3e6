// The policy that's in force.
import server/store
import ./domain { covering_domains, covers, Domain }

// From the mildest to the harshest. Only a suspension cuts follows.
pub table Severity | participle: Str {
  allow            | "allowed"
  silence          | "silenced"
  suspend          | "suspended"
}

// Other administrators' terminals will show it.
pub type Reason = Text where not it.chars.any(c => c.is_unsafe_to_print())

pub data Rule { severity: Severity, admin: Text, reason: Reason = "" }

// A rule, and where it comes from.
pub data Ruling { domain: Domain, rule: Rule }

type Rules = store.Table<Domain, Rule>

pub type Policy { pub readonly local: Rules = store.Table() }

pub Policy is store.Tables

pub fn Policy.new() -> Policy { Policy {} }

// Returns the rule that governs a name.
pub fn Policy.ruling(self, name: Domain) -> Ruling? { nearest(@local, name) }

pub fn Policy.severity(self, name: Domain) -> Severity { @ruling(name)?.rule.severity else :allow }

pub fn Policy.suspends(self, name: Domain) -> Bool { @severity(name) is :suspend }

pub fn Policy.rulings(self) -> List<Ruling> {
  @local.all().map(row => Ruling { domain: row.key(), rule: row.value() })
}

fn nearest(rules: Rules, name: Domain) -> Ruling? {
  claim if result is some(found) {
    covers(found.domain, name) and rules.row(found.domain) == found.rule
  }

  claim every domain: Domain {
    if covers(domain, name) and rules.row(domain) is not none {
      result is some(found) and found.domain.size >= domain.size
    }
  }

  for domain in covering_domains(name) {
    if rules.get(domain) is some(rule) { return Ruling { domain, rule } }
  }

  none
}

pub fn Policy.decide(edit self, domain: Domain, rule: Rule) { @local.put(domain, rule) }
