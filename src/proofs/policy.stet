// Why `keep` changes how no name stands.
part of policy

// Whether these names now have local decisions that say how they stood, and no other rule differs.
spec fn Policy.has_made_local(self, before: Policy, names: [Domain]) -> Bool {
  every name: Domain {
    if names.has(name) {
      @imported.row(name) is none and @local.row(name)?.severity == before.severity(name)
    } else {
      @imported.row(name) == before.imported.row(name)
        and @local.row(name) == before.local.row(name)
    }
  }
}

// Whether these are just the domain, and those under it that have imported rules.
spec fn Policy.is_branch(self, domain: Domain, names: [Domain]) -> Bool {
  every name: Domain {
    names.has(name)
      == (name == domain or (covers(domain, name) and @imported.row(name) is not none))
  }
}

proof fn keeping_changes_nothing(
  before: Policy,
  after: Policy,
  domain: Domain,
  names: [Domain],
  name: Domain,
) {
  require before.is_branch(domain, names), after.has_made_local(before, names)
  claim after.severity(name) == before.severity(name)

  if nearest(after.local, name) is some((found, _)) {
    if names.has(found) {
      // Any rule between the two would now be a nearer local decision.
      prove every other: Domain {
        if covers(other, name) and other.size > found.size {
          before.local.row(other) is none and before.imported.row(other) is none
        }
      }

      inherits(before, found, name)
    } else {
      prove is_nearest(before.local, found, name)
    }
  } else {
    prove nearest(before.imported, name) == nearest(after.imported, name)
  }
}

// A name stands as a domain above it does, if there's no rule between them.
proof fn inherits(policy: Policy, domain: Domain, name: Domain) {
  require covers(domain, name)
  require every other: Domain {
    if covers(other, name) and other.size > domain.size {
      policy.local.row(other) is none and policy.imported.row(other) is none
    }
  }

  claim policy.severity(name) == policy.severity(domain)
}
