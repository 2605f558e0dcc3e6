// Which lists copy each other. Overlap doesn't show who copied whom, so a tie has no direction.
import server/store
import ./lists { ListName }

const copied_percent = 80

// Fewer domains than this could be on a long list just because they're notorious.
const min_excerpt = 10

// Whether two editions of these sizes, with this many domains in common, look like copies. Either
// they're nearly the same, or one holds nearly all of the other.
pub fn look_alike(size: Size, other_size: Size, common: Size) -> Bool {
  is_mirror = common > 0 and common * 100 >= max(size, other_size) * copied_percent
  is_excerpt = common >= min_excerpt and common * 100 >= min(size, other_size) * copied_percent
  is_mirror or is_excerpt
}

// Each tie is stored both ways round.
pub type Ties { pairs: store.Table<(ListName, ListName), Bool> = store.Table() }

pub Ties is store.Tables

pub fn Ties.new() -> Ties { Ties {} }

pub fn Ties.has(self, list: ListName, other: ListName) -> Bool { @pairs.has((list, other)) }

pub fn Ties.partners(self, list: ListName) -> List<ListName> {
  @pairs.all().under(list).keys().map(((_, other)) => other)
}

pub fn Ties.add(edit self, list: ListName, other: ListName) {
  @pairs.put((list, other), true)
  @pairs.put((other, list), true)
}

pub fn Ties.remove(edit self, list: ListName, other: ListName) {
  @pairs.remove((list, other))
  @pairs.remove((other, list))
}

// Its partners are tied to each other, since they go on copying it whether we read it or not.
pub fn Ties.remove_list(edit self, list: ListName) {
  partners = @partners(list)
  for index, partner in partners {
    @remove(list, partner)
    for earlier in partners[..index] { @add(earlier, partner) }
  }
}
