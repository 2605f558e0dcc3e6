// Domain names. Each has one spelling, so that no rule can be dodged by writing it another way.

// In lower-case ASCII, with at least two labels and no final dot.
pub type Domain = Text where is_domain(it)

// The limits on size are those of DNS.
fn is_domain(name: Str) -> Bool {
  name.size <= 253 and name.has('.') and name.split('.').all(label => is_label(label))
}

fn is_label(label: Str) -> Bool {
  1 <= label.size <= 63 and label.bytes.all(c => c is 'a'..='z' | '0'..='9' | '-' | '_')
}

pub fn parse_domain(word: Str) -> Domain? { Domain.of(word.trim_suffix(".").lower_ascii()) }
