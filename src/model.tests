// A plain model of README.md's rules for combining lists, in a small world. It shares no logic with
// the program.
import ./policy { Severity }

pub table Host | domain: Str {
  bad          | "bad.example"
  child        | "a.bad.example"
  deep         | "b.a.bad.example"
  sibling      | "ba.bad.example"
  stranger     | "notbad.example"
}

// This is written out, so that the model compares no text. The nearest comes first.
pub fn Host.lineage(self) -> List<Host> {
  match self {
    :bad | :stranger => [self]
    :child | :sibling => [self, :bad]
    :deep => [:deep, :child, :bad]
  }
}

pub type Source = garden | harbor | meadow | orchard

// A run of numbered names that an edition allows, so that they only count toward its likeness to
// others. Against `long`, the rest fall just on either side of the rule for excerpts.
pub table Padding | first: Int | end: Int {
  bare            | 0          | 0
  nine            | 0          | 9
  ten             | 0          | 10
  long            | 0          | 30
  twelve          | 20         | 32
  thirteen        | 20         | 33
}

pub data Contents { entries: Map<Host, Severity> = Map(), padding: Padding = :bare }

pub fn Contents.text(self) -> Text {
  var text = @entries.map((host, severity) => "{host.domain} {severity.name}\n").join("")
  for n in @padding.first..@padding.end { text += "pad{n}.example allow\n" }
  text
}

fn Contents.size(self) -> Int { @entries.size + @padding.end - @padding.first }

fn Contents.is_like(self, other: Contents) -> Bool {
  padding = min(@padding.end, other.padding.end) - max(@padding.first, other.padding.first)
  common = max(padding, 0) + @entries.count((host, _) => other.entries.has(host))
  compared = if common >= 10 { min(@size(), other.size()) } else { max(@size(), other.size()) }
  compared > 0 and common * 5 >= compared * 4
}

pub data Listing { trust: Int, editions: List<Contents> = [], ever_named: Set<Host> = Set() }

pub data Model {
  lists: Map<Source, Listing> = Map(),
  ties: Set<(Source, Source)> = Set(),
  excused: Set<(Source, Source, Int)> = Set(),  // a list, and another's edition that can't tie it
}

// ## Commands
// Each returns whether it was accepted.

pub fn Model.subscribe(edit self, source: Source, trust: Int) -> Bool {
  if @lists.has(source) { return false }
  @lists[source] = Listing { trust }
  true
}

pub fn Model.set_trust(edit self, source: Source, trust: Int) -> Bool {
  edit listing = @lists.get(source) else return false
  listing.trust = trust
  true
}

pub fn Model.publish(edit self, source: Source, contents: Contents) -> Bool {
  edit listing = @lists.get(source) else return false
  listing.editions.push(contents)
  listing.ever_named.extend(contents.entries.keys())
  for other in Source.all {
    for at, edition in @editions(other) {
      if contents.is_like(edition) and not @excused.has((source, other, at)) {
        _ = @tie(source, other)
      }
    }
  }

  true
}

pub fn Model.tie(edit self, a: Source, b: Source) -> Bool {
  if not @is_pair(a, b) { return false }
  @ties.extend([(a, b), (b, a)])
  true
}

pub fn Model.untie(edit self, a: Source, b: Source) -> Bool {
  if not @is_pair(a, b) or @latest(a).is_like(@latest(b)) { return false }
  @ties.retain(tie => tie != (a, b) and tie != (b, a))
  for (source, other) in [(a, b), (b, a)] {
    for at in 0..@editions(other).size - 1 { @excused.add((source, other, at)) }
  }

  true
}

pub fn Model.unsubscribe(edit self, source: Source) -> Bool {
  if @lists.swap_remove(source) is none { return false }
  partners = @partners(source)
  @ties.retain(((a, b)) => a != source and b != source)
  @excused.retain(((a, b, _)) => a != source and b != source)
  for a in partners {
    for b in partners { _ = @tie(a, b) }
  }

  true
}

fn Model.is_pair(self, a: Source, b: Source) -> Bool { a != b and @lists.has(a) and @lists.has(b) }

// ## Questions

pub fn Model.latest(self, source: Source) -> Contents { @editions(source).last() else Contents {} }

pub fn Model.editions(self, source: Source) -> List<Contents> {
  @lists.get(source)?.editions else []
}

pub fn Model.partners(self, source: Source) -> List<Source> {
  Source.all.filter(other => @ties.has((source, other)))
}

pub fn Model.wanted(self, host: Host) -> Severity {
  [Severity.suspend, :silence].first_where(block => @agreed_on(host, block) is not none) else :allow
}

// The host or the nearest domain above it whose votes add up to a block, where no list that asks
// for that block asks for less on the host.
pub fn Model.agreed_on(self, host: Host, block: Severity) -> Host? {
  host.lineage().first_where(domain => {
    @support(domain, block) >= 100
      and not Source.all.any(it => @asks(it, domain, block) and not @asks(it, host, block))
  })
}

fn Model.asks(self, source: Source, host: Host, block: Severity) -> Bool {
  said = host.lineage().filter_map(above => @latest(source).entries.get(above)).first()
  said == block or said == :suspend
}

// Walks out from each list that covers the host or once did, and adds up each cluster's best trust.
pub fn Model.support(self, host: Host, severity: Severity) -> Int {
  var seen = Set<Source>(), total = 0
  for first in Source.all {
    var waiting: List<Source> = [first], best = 0
    while waiting.pop() is some(source) {
      listing = @lists.get(source) else continue
      if not host.lineage().any(above => listing.ever_named.has(above)) { continue }
      if not seen.add(source) { continue }
      if @asks(source, host, severity) { best = max(best, listing.trust) }
      waiting.append(@partners(source))
    }

    total += best
  }

  total
}
