// Reads an edition of a blocklist, which is either Mastodon's CSV export, or lines of the form
// DOMAIN [SEVERITY].
import csv
import ./domain { Domain, is_masked, parse_domain }
import ./policy { Severity }
import ./refusal { Refusal }

const max_entries = 20_000

// Mastodon's other columns. Any but these might hold the severities, under another name.
const columns_without_severity: List<Text> = [
  "reject_media", "reject_reports", "public_comment", "obfuscate",
]

// `masked` counts the entries that were left out because their publisher hid part of the name, as
// in b*d.example. Guessing at those could block the wrong server.
pub data Edition { entries: Map<Domain, Severity> = Map(), masked: Int = 0 }

// One bad line refuses the whole edition, since leaving it out would look like a retraction.
pub fn Edition.parse(pasted: Str) -> Edition {
  text = pasted.trim_prefix("\u{feff}")
  if not text.trim_start().trim_prefix("#").starts_with("domain,") { return parse_lines(text) }
  parse_csv(text) catch csv.ParseError(e) { fail invalid_csv(e.line) }
}

fn invalid_csv(line: Int) -> Refusal { :bad_line(line, "isn't valid CSV") }

fn parse_lines(text: Str) -> Edition {
  var edition = Edition {}
  for index, line in text.lines() {
    (content, _comment) = line.cut('#')
    match content.words().list() {
      [] => {}
      [name] => edition.add(index + 1, name, "suspend")
      [name, severity] => edition.add(index + 1, name, severity)
      else => fail Refusal.bad_line(index + 1, "has more than a domain and a severity")
    }
  }

  edition
}

fn parse_csv(text: Str) -> Edition {
  var edition = Edition {}, reader = csv.named_reader(text, ',')

  // If the header's first line joined a mistyped command, the rest of it would be run.
  if reader.names.any(name => name.has('\n')) { fail invalid_csv(reader.line) }

  reader.rename_columns(name => name.trim().trim_prefix("#").lower_ascii())
  if not reader.names.has("severity")
      and not reader.names[1..].all(it => columns_without_severity.has(it)) {
    fail Refusal.bad_line(reader.line, "has no severity column")
  }

  while reader.next() {
    severity = reader.get("severity") else "suspend"
    edition.add(reader.line, reader.row[0].trim(), severity.trim())
  }

  edition
}

fn Edition.add(edit self, line: Int, pattern: Str, severity_name: Str) {
  name = pattern.trim_prefix("*.")  // Every entry covers its subdomains anyway.
  severity = parse_severity(severity_name) else fail Refusal.bad_line(line, "has no valid severity")
  if is_masked(name) {
    @masked += 1
    return
  }

  domain = parse_domain(name) else fail Refusal.bad_line(line, "has no valid domain")
  if @entries.get(domain) is some(earlier) and earlier != severity {
    fail Refusal.bad_line(line, "contradicts an earlier line")
  }

  @entries[domain] = severity
  if @entries.size > max_entries { fail Refusal.full(max_entries, "entries in an edition") }
}

fn parse_severity(name: Str) -> Severity? {
  match name.lower_ascii() {
    "allow" | "noop" => :allow
    "silence" | "limit" => :silence
    "suspend" => :suspend
    else => none
  }
}
