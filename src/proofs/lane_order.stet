// The order in which the regions' lanes are listed never affects an outage. The rules leave no
// choice at any round, and mention the regions only in sums.
part of outage

pub proof fn lane_order_is_ignored(a: Network, b: Network, lost: SiteId?) {
  require a.sites == b.sites, is_permutation(a.regions, b.regions)
  claim simulate_loss(a, lost) == simulate_loss(b, lost)

  outages_agree(simulate_loss(a, lost), simulate_loss(b, lost), a, b)
}

pub proof fn outages_agree(first: Outage, second: Outage, a: Network, b: Network) {
  require a.sites == b.sites, is_permutation(a.regions, b.regions), first.lost == second.lost
  require follows_rules(first, a.sites, a.regions), follows_rules(second, b.sites, b.regions)
  claim first == second

  shorter = min(first.rounds.size, second.rounds.size)
  rounds_agree(first, second, a.sites, a.regions, b.regions, shorter)
}

proof fn rounds_agree(
  first: Outage,
  second: Outage,
  sites: [Site],
  a: [Region],
  b: [Region],
  count: Int,
) {
  require is_permutation(a, b), first.lost == second.lost
  require follows_rules(first, sites, a), follows_rules(second, sites, b)
  require 0 <= count <= min(first.rounds.size, second.rounds.size)
  claim every at in 0..count { first.rounds[at] == second.rounds[at] }

  if count > 0 { rounds_agree(first, second, sites, a, b, count - 1) }
}
