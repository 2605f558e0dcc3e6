// Random histories in a small world, checked after each step against a model of NOTES.md's rules.
import random
import ./changes { Action, Change, Scope, Selection }
import ./domain { Domain }
import ./edition { Edition }
import ./lists { Trust }
import ./model { Contents, Host, Model, Padding, Source }
import ./policy { Rule, Severity }
import ./proposals { open_proposals, Proposal }
import ./review { Review }

// These add up to just under, just on and well over what a block needs.
table TrustLevel | trust: Trust {
  ignored        | 0
  doubted        | 39
  minor          | 40
  major          | 60
  full           | 100
}

type Edit =
  | subscribe(Source, TrustLevel)
  | set_trust(Source, TrustLevel)
  | unsubscribe(Source)
  | publish(Source, List<(Host, Severity)>, Padding)
  | mirror(Source, original: Source)
  | mirror_late(Source, original: Source, edition: u8)
  | tie(Source, Source)
  | untie(Source, Source)

type Step =
  | edit_lists(Edit)
  | follow(Host)
  | decide(Host, Severity)
  | forget(Host)
  | accept(u8)
  | reject(u8)
  | batch(Scope, under: Host?, holds: [Host?; 2])

type World {
  state: State,
  lists: Model = Model {},
  decisions: Map<Host, Severity> = Map(),
  follows: Set<Host> = Set(),
}

fn World.new() -> World {
  var world = World { state: State {} }
  for index, level in [TrustLevel.full, :major, :minor, :major] {
    world.edit_lists(:subscribe(Source.all[index], level))
  }

  for host in Host.all { world.step(:follow(host)) }
  world
}

fn follow_with(host: Host) -> Follow {
  Follow { member: "ann", host: host.domain, user: "bob", is_inbound: false }
}

fn World.severity(self, host: Host) -> Severity { @state.policy.severity(host.domain) }

fn World.wanted(self, host: Host) -> Severity { @lists.wanted(host) }

fn World.decided(self, host: Host) -> Severity? {
  host.lineage().filter_map(above => @decisions.get(above)).first()
}

fn World.step(edit self, step: Step) {
  before = copy self
  open = open_proposals(@state)
  match step {
    :edit_lists(command) => {
      @edit_lists(command)
      expect Host.all.all(host => @severity(host) == before.severity(host))
    }
    :follow(host) => {
      _ = @state.add_follows([follow_with(host)])
      if @severity(host) is not :suspend { @follows.add(host) }
    }
    :decide(host, severity) => {
      @make(:decide(host.domain, severity, ""))
      @decisions[host] = severity
    }
    :forget(host) => if @decisions.swap_remove(host) is not none { @make(:forget(host.domain)) }
    :accept(_) | :reject(_) if open.is_empty() => {}
    :accept(choice) => {
      @make(:accept(open[choice % open.size]))
      for host in Host.all {
        ends = [Int(before.severity(host)), Int(@wanted(host))].sorted()
        expect ends[0] <= Int(@severity(host)) <= ends[1]
      }

      expect open_proposals(@state).size < open.size
    }
    :reject(choice) => {
      proposal = open[choice % open.size]
      @make(:reject(proposal, ""))
      for host in Host.all {
        expect @severity(host) == before.severity(host)
        has_rule = host.domain == proposal.domain or before.state.policy.imported.has(host.domain)
        if has_rule and is_under(host, proposal.domain) { @decisions[host] = before.severity(host) }
      }
    }
    :batch(scope, under, holds) => @accept_batch(scope, under, holds.filter_map(it => it))
  }
}

// A batch has to leave just what a review of its proposals does.
fn World.accept_batch(edit self, scope: Scope, under: Host?, holds: [Host]) {
  top: Domain? = if under is some(host) { host.domain } else { none }
  var due = open_proposals(@state, top), spared = List<Host>()
  if scope is :harmless {
    due.retain(
      it => changes.preview(@state, Change { admin: "ada", action: :accept(it) }).cut == []
    )
  }

  var shown = changes.preview_batch(@state, Selection { admin: "ada", scope, under: top })
  for held in holds {
    below = Host.all.filter(host => is_under(host, held.domain))
    rest = due.filter(it => not (below + held.lineage()).any(host => host.domain == it.domain))
    if rest == due {
      expect changes.preview_hold(@state, shown, held.domain) fails :nothing_held
    } else {
      shown = changes.preview_hold(@state, shown, held.domain)
      due = rest
      spared.append(below)
    }
  }

  expect shown.proposals == due and shown.left_out == open_proposals(@state).size - due.size

  before = copy self
  var batched = copy @state, review = Review(due).advanced(@state)
  expect changes.confirm_batch(edit batched, shown) == :done(shown)
  while review.shown is some(proposal) {
    @make(:accept(proposal))
    review = review.advanced(@state)
  }

  expect batched.policy.rulings() == @state.policy.rulings()
  expect batched.follows.all() == @state.follows.all()
  expect shown.cut == before.follows.difference(@follows).map(follow_with).sorted()
  expect spared.all(host => @severity(host) == before.severity(host))
}

fn is_under(host: Host, domain: Domain) -> Bool { host.lineage().any(it => it.domain == domain) }

fn World.make(edit self, action: Action) {
  before = copy self
  change = Change { admin: "ada", action }
  outcome = changes.request(edit @state, change)
  expect Host.all.all(host => @severity(host) is not :suspend or before.severity(host) is :suspend)
  if outcome is :unconfirmed(shown) {
    expect changes.confirm(edit @state, shown) is :done(_)
    @follows.retain(host => not shown.cut.has(follow_with(host)))
  }

  for host in Host.all {
    if not is_under(host, change.domain()) { expect @severity(host) == before.severity(host) }
    expect @follows.has(host) == (before.follows.has(host) and @severity(host) is not :suspend)
  }
}

// The program has to accept just the commands that the model does.
fn World.edit_lists(edit self, command: Edit) {
  edit real = @state.lists
  match command {
    :subscribe(source, level) => {
      expect is_accepted(() => real.subscribe(source.name, level.trust))
        == @lists.subscribe(source, level.trust)
    }
    :set_trust(source, level) => {
      expect is_accepted(() => real.set_trust(source.name, level.trust))
        == @lists.set_trust(source, level.trust)
    }
    :unsubscribe(source) => {
      expect is_accepted(() => real.unsubscribe(source.name)) == @lists.unsubscribe(source)
    }
    :publish(source, entries, padding) =>
      @publish(source, Contents { entries: Map.of_pairs(entries), padding })
    :mirror(source, original) => @publish(source, @lists.latest(original))
    :mirror_late(source, original, choice) => {
      editions = @lists.editions(original)
      if not editions.is_empty() { @publish(source, editions[choice % editions.size]) }
    }
    :tie(a, b) => {
      expect is_accepted(() => real.tie(a.name, b.name)) == @lists.tie(a, b)
    }
    :untie(a, b) => {
      expect is_accepted(() => real.untie(a.name, b.name)) == @lists.untie(a, b)
    }
  }
}

fn World.publish(edit self, source: Source, contents: Contents) {
  edition = Edition.parse(contents.text())
  expect is_accepted(() => { _ = @state.lists.replace_edition(source.name, edition) })
    == @lists.publish(source, contents)
}

fn is_accepted(command: fn() fails Refusal) -> Bool {
  command() catch _ { return false }
  true
}

fn World.expect_to_match_model(self) {
  expect @state.follows.all() == @follows.map(follow_with).sorted()
  for source in Source.all {
    expect @state.lists.ties.partners(source.name).join(" ")
      == @lists.partners(source).map(it => it.name).join(" ")
  }

  open = open_proposals(@state)
  for host in Host.all {
    if @decided(host) is some(severity) { expect @severity(host) == severity }
    poll = @state.lists.poll(host.domain)
    for severity in [Severity.silence, :suspend] {
      expect poll.tally.support(severity) == @lists.support(host, severity)
    }

    if @wanted(host) is not :allow and @lists.agreed_on(host, @wanted(host)) is some(nearest) {
      expect (poll.agreement?.domain else host.domain) == nearest.domain
      expect (poll.agreement is none) == (nearest == host)
    }

    is_named = @state.policy.imported.has(host.domain)
      or @lists.lists.any((_, listing) => listing.ever_named.has(host))
    due = Proposal { domain: host.domain, from: @severity(host), to: @wanted(host) }
    is_open = is_named and @decided(host) is none and due.from != due.to
    expect open.filter(it => it.domain == host.domain) == [due].filter(_ => is_open)
  }

  expect open_proposals(@state, Host.child.domain)
    == open.filter(it => it.domain == Host.child.domain or it.domain == Host.deep.domain)
}

fn run_history(steps: [Step]) {
  var world = World()
  for step in steps {
    world.step(step)
    world.expect_to_match_model()
  }

  while not open_proposals(world.state).is_empty() { world.step(:accept(0)) }
  for host in Host.all {
    expect world.severity(host) == (world.decided(host) else world.wanted(host))
  }
}

test "no history breaks a rule, and accepting everything ends where the lists ask" (
  steps: List<Step>,
) {
  run_history(steps)
}

test "nor does a long one, in which the lists keep changing" (rounds: [(Edit, Edit, Step); 200]) {
  run_history(rounds.flat_map(((a, b, step)) => [Step.edit_lists(a), :edit_lists(b), step]))
}

// Histories seldom leave several proposals open on one branch, so this starts from there. It draws
// from a seed, since the items of a generated array are too much alike.
test "a batch does what a review would, however a branch stands" (seed: u32) {
  var rng = random.new(seed)
  for _ in 0..50 {
    var world = World { state: State {} }, entries = List<(Host, Severity)>()
    for host in Host.all {
      if Severity.all.get(rng.below(6)) is some(severity) { world.step(:decide(host, severity)) }
      if rng.chance(0.8) { world.step(:forget(host)) }
      if Severity.all.get(rng.below(4)) is some(severity) { entries.push((host, severity)) }
      if rng.chance(0.4) { world.step(:follow(host)) }
    }

    world.edit_lists(:subscribe(:garden, :full))
    world.edit_lists(:publish(:garden, entries, :bare))
    scope = Scope.all[rng.below(2)]
    world.step(:batch(scope, none, [Host.all.get(rng.below(10)), none]))
  }
}

// Histories seldom have two lists that agree on a domain and are tied through a third below it, so
// this starts from there. Each list has two editions, so that some entries have been dropped.
fn draw_tangled_lists(edit rng: random.Rng, severities: [Severity]) -> World {
  var world = World { state: State {} }
  for source in Source.all {
    levels: List<TrustLevel> = [:ignored, :minor, :major, :major]
    world.edit_lists(:subscribe(source, levels[rng.below(levels.size)]))
    if rng.chance(0.8) { world.edit_lists(:tie(source, :garden)) }
    for _ in 0..2 {
      var entries = List<(Host, Severity)>()
      for host in Host.all {
        odds = if host is not :bad { 0.3 } else if source is :garden { 0.1 } else { 0.8 }
        if rng.chance(odds) { entries.push((host, severities[rng.below(severities.size)])) }
      }

      world.edit_lists(:publish(source, entries, :bare))
    }
  }

  world
}

test "each name gets the harshest block of its own votes and the agreements above it" (seed: u32) {
  var rng = random.new(seed)
  for _ in 0..50 {
    var world = draw_tangled_lists(edit rng, [:suspend, :suspend, :silence, :allow])
    world.expect_to_match_model()
    world.step(:batch(:every_proposal, none, [none, none]))
    for host in Host.all { expect world.severity(host) == world.wanted(host) }
  }
}

test "if the lists ask only for one block, no subdomain escapes it, however they're tied" (
  seed: u32,
) {
  var rng = random.new(seed)
  block = each(Severity.suspend, Severity.silence)
  for _ in 0..50 {
    lists = draw_tangled_lists(edit rng, [block]).state.lists
    for host in Host.all {
      is_reached = host.lineage().any(above => lists.verdict(above.domain) == block)
      expect lists.verdict(host.domain) == if is_reached { block } else { :allow }
    }
  }
}

test "an excerpt is tied, and stays so, just when the model says" {
  (original, excerpt) = (each(Padding.all), each(Padding.all))
  edits: List<Edit> = [
    :publish(:harbor, [], original),
    :publish(:meadow, [], excerpt),
    :untie(:harbor, :meadow),
    :publish(:harbor, [(:bad, :suspend)], :bare),
    :publish(:meadow, [(:child, :suspend)], :bare),
  ]
  run_history(edits.map(it => Step.edit_lists(it)))
}

test "a copy of any edition, however old, is no second opinion" (
  editions: [(List<(Host, Severity)>, Padding); 5],
) {
  texts = editions.map(
    ((entries, padding)) => Contents { entries: Map.of_pairs(entries), padding }.text()
  )
  var state = State {}
  for list in ["garden", "mirror"] { state.lists.subscribe(list, 60) }
  for text in texts {
    _ = state.lists.replace_edition("garden", Edition.parse(text))
  }

  _ = state.lists.replace_edition("mirror", Edition.parse(texts[each(0..5)]))
  expect open_proposals(state) == []
}

test "nor is it one after an untie, if either list has since been subscribed to anew" (
  editions: [(List<(Host, Severity)>, Padding); 5],
) {
  pastes = editions.map(((entries, padding)) => Edit.publish(:harbor, entries, padding))
  renewed = each(Source.harbor, Source.orchard)
  var edits: List<Edit> =
    pastes + [:untie(:harbor, :orchard), :unsubscribe(renewed), :subscribe(renewed, :major)]
  if renewed is :harbor { edits += pastes }
  edits.push(:mirror_late(:orchard, :harbor, u8(each(0..5))))

  var world = World()
  for command in edits { world.edit_lists(command) }
  expect open_proposals(world.state) == []
  world.expect_to_match_model()
}

test "the store refuses a follow with a suspended domain, however it's added" {
  var before = State {}
  before.policy.decide("bad.example", Rule { severity: :suspend, admin: "ada" })
  host = each(Host.child, Host.stranger)
  var after = copy before, tx = saved_state.fake_tx("", Moment.epoch())
  after.follows.add(follow_with(host))
  saved_state.run_rules(before, after, edit tx)
  expect (tx.broken_rule is none) == (host is :stranger)
}
