// The order in which the regions are listed never affects what's suggested. Each suggestion for one
// listing has a twin for the other, with the same rank.
part of search

spec fn is_relisting(a: Network, b: Network) -> Bool {
  a.sites == b.sites and is_permutation(a.regions, b.regions)
}

// There's enough memory to try any move.
spec fn can_try_all(now: Survey) -> Bool {
  every move: Move {
    if is_within(move, now.network) { now.after(move) returns _ }
  }
}

spec fn are_comparable(a: Search, b: Search) -> Bool {
  a.is_done()
    and b.is_done()
    and a.first_choices == b.first_choices
    and is_relisting(a.survey.network, b.survey.network)
    and can_try_all(a.survey.value)
    and can_try_all(b.survey.value)
}

// A rank has the region's name, both places and the totals.
spec fn ranks(search: Search) -> [Rank] { search.found.map(each => each.rank()) }

pub proof fn region_order_is_ignored(a: Search, b: Search) {
  require are_comparable(a, b)
  claim ranks(a) == ranks(b)

  prove every row, rank in ranks(a) { ranks(b).has(rank) } by { is_in_both(a, b, row) }
  prove every row, rank in ranks(b) { ranks(a).has(rank) } by { is_in_both(b, a, row) }

  has_no_ties(a)
  same_members_sorted(ranks(a), ranks(b), (first, second) => first < second)
}

proof fn names_differ(search: Search) {
  claim search.found.all_distinct(each => each.region.name)

  regions = search.survey.network.regions
  prove every each in search.found {
    each.move.region < regions.size and each.region.name == regions[each.move.region].name
  } by {
    prove is_move(each.after.network, search.survey.network, each.move)
  }
}

proof fn has_no_ties(search: Search) {
  claim ranks(search).strictly_sorted((first, second) => first < second)

  names_differ(search)
}

proof fn is_in_both(a: Search, b: Search, row: Int) {
  require are_comparable(a, b), 0 <= row < a.found.size
  claim ranks(b).has(ranks(a)[row])

  mine = a.found[row]
  is_matched(mine, a.survey.value, b)
  at = b.found.find_where(each => is_as_good(each, mine)) else return
  is_matched(b.found[at], b.survey.value, a)
  names_differ(a)
}

spec fn is_as_good(one: Suggestion, other: Suggestion) -> Bool {
  one.region.name == other.region.name and one.rank() <= other.rank()
}

proof fn is_matched(mine: Suggestion, now: Survey, other: Search) {
  require is_sound(mine, now, other.first_choices), is_relisting(now.network, other.survey.network)
  require other.is_done(), can_try_all(other.survey.value)
  claim any each in other.found { is_as_good(each, mine) }

  relisted = other.survey.value
  prove is_move(mine.after.network, now.network, mine.move)
  region = now.network.regions[mine.move.region]
  at = relisted.network.regions.find(region) else return
  move = Move { ..mine.move, region: at }
  after = relisted.after(move)
  twin = Suggestion { ..mine, move, after: proof_only(after) }
  twin_is_sound(mine, now, twin, relisted, other.first_choices)
  prove has_as_good(other.found, twin)
  row = other.found.find_where(each => each.move.region == at and each.rank() <= twin.rank())
    else return
  prove is_sound(other.found[row], relisted, other.first_choices)
  prove is_as_good(other.found[row], mine)
}

proof fn twin_is_sound(
  mine: Suggestion,
  now: Survey,
  twin: Suggestion,
  relisted: Survey,
  rule: FirstChoices,
) {
  require is_sound(mine, now, rule), is_relisting(now.network, relisted.network)
  require is_move(mine.after.network, now.network, mine.move)
  require is_move(twin.after.network, relisted.network, twin.move)
  require now.network.regions[mine.move.region] == relisted.network.regions[twin.move.region]
  require twin.move.from == mine.move.from, twin.move.to == mine.move.to
  require twin.region == mine.region, twin.totals == mine.totals, twin.better == mine.better
  claim is_sound(twin, relisted, rule)

  prove mine.after.network.regions[mine.move.region] == mine.region
  prove twin.after.network.regions[twin.move.region].lane == mine.region.lane

  only_one_changes(mine.after.network, now.network, mine.move)
  only_one_changes(twin.after.network, relisted.network, twin.move)
  surveys_agree(now, relisted)
  surveys_agree(mine.after, twin.after)
  prove helps(mine.move, now, mine.after, rule)
  prove helps(twin.move, relisted, twin.after, rule)
}

proof fn only_one_changes(after: Network, now: Network, move: Move) {
  require is_move(after, now, move)
  claim after.regions == now.regions.with_item_at(move.region, after.regions[move.region])
}
