// Which lists copy each other. Overlap doesn't show who copied whom, so a tie has no direction.
import server/store
import ./lists { ListName }

const copied_percent = 80

// Fewer domains than this could be on a long list just because they're notorious.
const min_excerpt = 10

// Whether two editions of these sizes, with this many domains in common, look like copies. Either
// they're nearly the same, or one holds nearly all of the other.
pub fn look_alike(size: Size, other_size: Size, common: Size) -> Bool {
  claim result == is_copy(size, other_size, common)

  is_mirror = common > 0 and common * 100 >= max(size, other_size) * copied_percent
  is_excerpt = common >= min_excerpt and common * 100 >= min(size, other_size) * copied_percent
  is_mirror or is_excerpt
}

// README.md's rule: four fifths of the longer edition, or of the shorter if that's ten or more.
pub spec fn is_copy(size: Int, other_size: Int, common: Int) -> Bool {
  compared = if common >= 10 { min(size, other_size) } else { max(size, other_size) }
  common > 0 and common * 5 >= compared * 4
}

// Each tie is stored both ways round.
pub type Ties { pairs: store.Table<(ListName, ListName), Bool> = store.Table() }

pub Ties is store.Tables

pub fn Ties.new() -> Ties { Ties {} }

pub fn Ties.has(self, list: ListName, other: ListName) -> Bool { @pairs.has((list, other)) }

pub spec fn Ties.are_mutual(self) -> Bool {
  every a: ListName {
    every b: ListName { @has(a, b) == @has(b, a) }
  }
}

pub fn Ties.partners(self, list: ListName) -> List<ListName> {
  claim every other: ListName { result.has(other) == @has(list, other) }

  @pairs.all().under(list).keys().map(((_, other)) => other)
}

pub fn Ties.add(edit self, list: ListName, other: ListName) {
  claim every a: ListName {
    every b: ListName {
      @has(a, b) == ((old self).has(a, b) or is_pair(a, b, list, other))
    }
  }

  @pairs.put((list, other), true)
  @pairs.put((other, list), true)
}

pub fn Ties.add_all(edit self, list: ListName, others: [ListName]) {
  claim every a: ListName {
    every b: ListName {
      @has(a, b)
        == ((old self).has(a, b) or (a == list and others.has(b)) or (b == list and others.has(a)))
    }
  }

  for other in others { @add(list, other) }
}

pub fn Ties.remove(edit self, list: ListName, other: ListName) {
  claim every a: ListName {
    every b: ListName {
      @has(a, b) == ((old self).has(a, b) and not is_pair(a, b, list, other))
    }
  }

  @pairs.remove((list, other))
  @pairs.remove((other, list))
}

spec fn is_pair(a: ListName, b: ListName, list: ListName, other: ListName) -> Bool {
  (a == list and b == other) or (a == other and b == list)
}

// Its partners are tied to each other, since they go on copying it whether we read it or not.
pub fn Ties.remove_list(edit self, list: ListName) {
  claim if (old self).are_mutual() { @are_mutual() }
  claim @outlast(old self, list)

  partners = @partners(list)
  for index, partner in partners {
    invariant every a: ListName {
      every b: ListName {
        is_due = (old self).has(a, b) or (partners[..index].has(a) and partners[..index].has(b))
        if is_due and a != b and a != list and b != list { @has(a, b) }
      }
    }

    @remove(list, partner)
    @add_all(partner, partners[..index])
  }
}

// Whether any two other lists are tied if they were before, to each other or both to `removed`.
pub spec fn Ties.outlast(self, before: Ties, removed: ListName) -> Bool {
  every a: ListName {
    every b: ListName {
      was_tied = before.has(a, b) or (before.has(removed, a) and before.has(removed, b))
      if was_tied and a != b and a != removed and b != removed { @has(a, b) }
    }
  }
}
