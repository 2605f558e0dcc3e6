fn numbered(prefix: Str, count: Size) -> Edition {
  Edition.parse(List.filled_by(count, n => "{prefix}{n}.example\n").join(""))
}

test "an edition is remembered until over 100,000 domains have been added or dropped since" {
  set_time_limit(120s)
  extra = each(0, 1)
  (first, large) = (numbered("first", 1), numbered("large", 20_000))
  editions = [first, large, Edition {}, large, numbered("last", 19_999 + extra)]
  var history = History(), before = List<Domain>()
  for index, edition in editions {
    history.record("garden", index + 1, before, edition)
    before = edition.entries.keys()
  }

  latest = Subscription { trust: 60, edition: editions.size, size: before.size }
  expect history.has_lookalike("mirror", first, "garden", latest, overlap: 0) == (extra == 0)
}
