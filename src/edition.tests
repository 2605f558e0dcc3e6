fn entries_in(text: Str) -> List<Text> {
  Edition.parse(text).entries.map((domain, severity) => "{domain} {severity.name}")
}

test "a plain list suspends, unless a line says otherwise" {
  text = "# Ours\n\nA.example\n*.b.example Limit # spam\r\nkind.a.example allow\na.example.\n"
  expect entries_in(text) == ["a.example suspend", "b.example silence", "kind.a.example allow"]
}

test "Mastodon's export is read, whatever its comments hold" {
  text = """
    \u{feff}#domain,#severity,#reject_media,#reject_reports,#public_comment,#obfuscate
    a.example,silence,false,false,"spam, and
    innocent.example",false
    b.example,noop,true,false,,false
    """
  expect entries_in(text) == ["a.example silence", "b.example allow"]
}

test "a masked name is counted and left out" {
  edition = Edition.parse("{each("b*d.example", "B*D.example.", "ba******ple")}\na.example\n")
  expect edition.entries.keys() == ["a.example"] and edition.masked == 1
}

test "a bad line refuses the edition, and is named" {
  line = each("com", "b.example ban", "b.example suspend now", "a.example silence")
  expect Edition.parse("a.example\n{line}\n") fails :bad_line(2, _)
}

test "so does a bad row" {
  row = each("b.example", "b.example,", "b.example,\"suspend")
  expect Edition.parse("domain,severity\na.example,suspend\n{row}\n") fails :bad_line(3, _)
}

test "so does a header that runs past the end of its line, which is named" {
  column = each("\"x\ny\"", "\"x\n\"", "\"\r\nx\"")
  expect Edition.parse("\n\r\ndomain,severity,{column}\na.example,suspend,\n") fails :bad_line(
    3,
    "isn't valid CSV",
  )
}

// Ways to head a column. A known one is Mastodon's, and never holds a severity.
table Heading | spelling: Str       | is_known: Bool {
  media       | "reject_media"      | true
  reports     | "#reject_reports"   | true
  comment     | " #Public_Comment " | true
  obfuscate   | "\"OBFUSCATE\""     | true
  spaced      | "# severity"        | false
  doubled     | "##severity"        | false
  action      | "action"            | false
  longer      | "obfuscated"        | false
  blank       | ""                  | false
}

test "a row's silence is never read as a suspension, unless it's in a column that we know" (
  first: Heading,
  more: List<Heading>,
  other_name: Text,
) {
  headings = Set.of([first] + more).keys()
  var columns = headings.map(heading => "{heading.spelling}")
  is_unknown = each(false, true)
  if is_unknown {
    columns.push("\"x{other_name.replace("\"", "").replace("\n", "")}\"")
  }

  has_severity = each(false, true)
  if has_severity { columns.insert(each(0, columns.size), "#Severity") }

  text = "\n\ndomain,{columns.join(",")}\na.example{",silence".repeat(columns.size)}"
  if has_severity {
    expect entries_in(text) == ["a.example silence"]
  } else if not is_unknown and headings.all(heading => heading.is_known) {
    expect entries_in(text) == ["a.example suspend"]
  } else {
    expect Edition.parse(text) fails :bad_line(3, "has no severity column")
  }
}

test "a bulleted list is refused, and isn't read as an edition of masked names" {
  expect Edition.parse("* a.example\n* b.example\n") fails :bad_line(1, _)
}

test "masking a letter never changes whether a line is refused" (characters: [u8; 2]) {
  (header, separator) = each(("", " "), ("domain,severity\n", ","))
  ending = each("", characters.utf8_lossy())
  rest = "{ending}.example{separator}{each("", "silence", "ban", "b.example")}"
  expect is_edition("{header}b*d.a{rest}") == is_edition("{header}bad.a{rest}")
}

pub fn is_edition(text: Str) -> Bool {
  _ = Edition.parse(text) catch _ { return false }
  true
}

test "an edition has room for 20,000 entries" {
  text = List.filled_by(20_000, i => "d{i}.example\n").join("")
  expect Edition.parse(text).entries.size == 20_000
  expect Edition.parse("{text}more.example") fails :full(20_000, _)
}

test "no text makes the reader panic" (text: Text) {
  _ = Edition.parse(each("", "domain,", "#domain,#severity\n") + text) catch _ { return }
}
