// Random histories in a small world, checked after each step against a model of NOTES.md's rules.
import ./changes { Action, Change }
import ./domain { Domain }
import ./edition { Edition }
import ./policy { Rule, Severity }
import ./proposals { open_proposals }

table Host | domain: Str {
  bad      | "bad.example"
  child    | "a.bad.example"
  deep     | "b.a.bad.example"
  sibling  | "ba.bad.example"
  stranger | "notbad.example"
}

// This is written out, so that the model compares no text. The nearest comes first.
fn Host.lineage(self) -> List<Host> {
  match self {
    :bad | :stranger => [self]
    :child | :sibling => [self, :bad]
    :deep => [:deep, :child, :bad]
  }
}

table Source | trust: Int {
  garden     | 100
  harbor     | 60
  meadow     | 40
}

type Step =
  | publish(Source, List<(Host, Severity)>)
  | follow(Host)
  | decide(Host, Severity)
  | forget(Host)
  | accept(u8)
  | reject(u8)

type World { state: State, decisions: Map<Host, Severity> = Map(), follows: Set<Host> = Set() }

fn World.new() -> World {
  var world = World { state: State {} }
  for source in Source.all { world.state.lists.subscribe(source.name, source.trust) }
  for host in Host.all { world.step(:follow(host)) }
  world
}

fn follow_with(host: Host) -> Follow {
  Follow { member: "ann", host: host.domain, user: "bob", is_inbound: false }
}

fn World.severity(self, host: Host) -> Severity { @state.policy.severity(host.domain) }

fn World.wanted(self, host: Host) -> Severity { @state.lists.tally(host.domain).verdict() }

fn World.decided(self, host: Host) -> Severity? {
  host.lineage().filter_map(above => @decisions.get(above)).first()
}

fn World.step(edit self, step: Step) {
  before = copy self
  open = open_proposals(@state)
  match step {
    :publish(source, entries) => {
      text = entries.map(((host, severity)) => (host, "{host.domain} {severity.name}"))
      edition = Edition.parse(Map.of_pairs(text).values().join("\n"))
      _ = @state.lists.replace_edition(source.name, edition)
      expect Host.all.all(host => @severity(host) == before.severity(host))
    }
    :follow(host) => {
      _ = @state.add_follows([follow_with(host)])
      if @severity(host) is not :suspend { @follows.add(host) }
    }
    :decide(host, severity) => {
      @make(:decide(host.domain, severity, ""))
      @decisions[host] = severity
    }
    :forget(host) => if @decisions.swap_remove(host) is not none { @make(:forget(host.domain)) }
    :accept(_) | :reject(_) if open.is_empty() => {}
    :accept(choice) => {
      @make(:accept(open[choice % open.size]))
      for host in Host.all {
        ends = [Int(before.severity(host)), Int(@wanted(host))].sorted()
        expect ends[0] <= Int(@severity(host)) <= ends[1]
      }

      expect open_proposals(@state).size < open.size
    }
    :reject(choice) => {
      proposal = open[choice % open.size]
      @make(:reject(proposal, ""))
      for host in Host.all {
        expect @severity(host) == before.severity(host)
        has_rule = host.domain == proposal.domain or before.state.policy.imported.has(host.domain)
        if has_rule and is_under(host, proposal.domain) { @decisions[host] = before.severity(host) }
      }
    }
  }
}

fn is_under(host: Host, domain: Domain) -> Bool { host.lineage().any(it => it.domain == domain) }

fn World.make(edit self, action: Action) {
  before = copy self
  change = Change { admin: "ada", action }
  outcome = changes.request(edit @state, change)
  expect Host.all.all(host => @severity(host) is not :suspend or before.severity(host) is :suspend)
  if outcome is :unconfirmed(shown) {
    expect changes.confirm(edit @state, shown) is :done(_)
    @follows.retain(host => not shown.cut.has(follow_with(host)))
  }

  for host in Host.all {
    if not is_under(host, change.domain()) { expect @severity(host) == before.severity(host) }
    expect @follows.has(host) == (before.follows.has(host) and @severity(host) is not :suspend)
  }
}

test "no history breaks a rule, and accepting everything ends where the lists ask" (
  steps: List<Step>,
) {
  var world = World()
  for step in steps {
    world.step(step)
    expect world.state.follows.all() == world.follows.map(follow_with).sorted()
    for host in Host.all {
      if world.decided(host) is some(severity) { expect world.severity(host) == severity }
    }
  }

  while not open_proposals(world.state).is_empty() { world.step(:accept(0)) }
  for host in Host.all {
    expect world.severity(host) == (world.decided(host) else world.wanted(host))
  }
}

test "the store refuses a follow with a suspended domain, however it's added" {
  var before = State {}
  before.policy.decide("bad.example", Rule { severity: :suspend, admin: "ada" })
  host = each(Host.child, Host.stranger)
  var after = copy before, tx = saved_state.fake_tx("", Moment.epoch())
  after.follows.add(follow_with(host))
  saved_state.run_rules(before, after, edit tx)
  expect (tx.broken_rule is none) == (host is :stranger)
}
