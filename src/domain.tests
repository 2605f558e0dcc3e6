test "a domain has one spelling" {
  expect parse_domain(each("bad.example", "BAD.Example", "bad.example.")) == "bad.example"
}

test "what isn't a domain is refused" {
  word = each("", ".", "com", "com.", ".com", "a..b", "a.b..", "a b.c", "a.b:80", "bü.example")
  expect parse_domain(word) is none
}

test "a domain can have numbers in it" {
  word = each("163.com", "1.2.3.example", "192.0.2.1.example", "example.xn--p1ai")
  expect parse_domain(word) is not none
}

test "a name and its labels can be as long as DNS allows" {
  label = "a".repeat(63)
  expect parse_domain("{label}.{label}.{label}.{"a".repeat(61)}") is not none
  expect parse_domain("{label}.{label}.{label}.{"a".repeat(62)}") is none
  expect parse_domain("a{label}.example") is none
}

test "a domain covers its subdomains, and not its look-alikes" {
  expect covers("bad.example", each("bad.example", "a.bad.example", "a.b.bad.example"))
  expect not covers("bad.example", each("notbad.example", "not-bad.example", "bad.example.org"))
  expect not covers("a.bad.example", "bad.example")
}

test "the nearest covering domain comes first, and a top-level domain isn't one" {
  expect covering_domains("a.bad.example") == ["a.bad.example", "bad.example"]
}

test "an IP address is under no other name, and has no subdomains" (bytes: [u8; 4], first: u8) {
  text = bytes.map(byte => "{byte}").join(".")
  address = parse_domain(text) else panic("an address can be blocked")
  longer = "www.{first}.{text}{each("", ".")}"
  for start in 0..longer.size {
    other = parse_domain(longer[start..]) else continue
    if covers(other, address) or covers(address, other) { expect other == address }
  }
}
