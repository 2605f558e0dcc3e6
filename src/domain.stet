// Domain names. Each has one spelling, so that no rule can be dodged by writing it another way.

// This is tested again for each parent of each name that's looked up, so the slower tests are left
// to parse_domain.
pub type Domain = Text where it.has('.') and not it.ends_with(".") and it == it.lower_ascii()

// The limits on size are those of DNS.
pub fn parse_domain(word: Str) -> Domain? {
  // The name is the one that was typed, apart from its case and a final dot.
  claim if result is some(domain) {
    word.lower_ascii() == domain or word.bytes.lower_ascii() == domain.bytes + ['.']
  }

  name = word.trim_suffix(".").lower_ascii()
  labels = name.split('.').list()
  if name.size <= 253 and labels.all(label => is_label(label)) and not is_broken_address(labels) {
    Domain.of(name)
  } else {
    none
  }
}

// Only an IP address ends in a number. If "2.1" were a domain, it would cover 192.0.2.1.
fn is_broken_address(labels: [Str]) -> Bool {
  is_whole = labels.size == 4 and labels.all(label => is_number(label))
  labels.last() is some(last) and is_number(last) and not is_whole
}

fn is_number(label: Str) -> Bool { label.bytes.all(c => c.is_digit()) }

// Whether it's a name with some of its characters, which may be dots, hidden by asterisks.
pub fn is_masked(word: Str) -> Bool {
  filled_in = word.trim_suffix(".").lower_ascii().replace("*", "x")
  word.has('*') and filled_in.split('.').all(label => is_label(label))
}

fn is_label(label: Str) -> Bool {
  1 <= label.size <= 63 and label.bytes.all(c => c is 'a'..='z' | '0'..='9' | '-' | '_')
}

// Whether a rule on `domain` reaches `name`.
pub fn covers(domain: Domain, name: Domain) -> Bool {
  // **Same ending.** A domain covers itself and its subdomains, and no other name.
  claim result == (name == domain or name.bytes.ends_with(['.'] + domain.bytes))

  start = name.size - domain.size
  start >= 0 and starts_label(name, start) and name.bytes[start..] == domain.bytes
}

pub proof fn covering_carries_down(top: Domain, middle: Domain, name: Domain) {
  claim if covers(top, middle) and covers(middle, name) { covers(top, name) }
}

// Returns the name and each domain above it, such as a.b.example and then b.example.
pub fn covering_domains(name: Domain) -> List<Domain> {
  claim every domain in result { covers(domain, name) }
  claim every domain: Domain {
    if covers(domain, name) { result.has(domain) }
  }

  claim is_longest_first(result)

  var found = List<Domain>()
  for start in 0..name.size {
    invariant every domain in found { covers(domain, name) and domain.size > name.size - start }
    invariant every domain: Domain {
      if covers(domain, name) and domain.size > name.size - start { found.has(domain) }
    }

    invariant is_longest_first(found)

    if starts_label(name, start) and Domain.of(name[start..]) is some(domain) { found.push(domain) }
  }

  found
}

spec fn is_longest_first(domains: [Domain]) -> Bool {
  every j in 0..domains.size {
    every i in 0..j { domains[i].size > domains[j].size }
  }
}

fn starts_label(name: Str, at: Int) -> Bool { at == 0 or name.get(at - 1) == '.' }

// The labels from last to first, as in "example.bad.". A subdomain's key begins with its parent's.
pub fn tree_key(domain: Domain) -> Text { domain.split('.').list().reversed().join(".") + "." }
