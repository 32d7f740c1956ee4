// Which moves are worth suggesting, and how they're ranked.
import ./network { Move, Network, Region, is_within }
import ./outage { toppled_sites }
import ./survey { Survey, is_worse }

// Whether a suggestion may change a region's first choice.
pub type FirstChoices = forbidden | allowed

pub fn changes_first_choice(move: Move) -> Bool { move.from == 0 or move.to == 0 }

pub fn FirstChoices.permits(self, move: Move) -> Bool {
  self is :allowed or not changes_first_choice(move)
}

// The harm done, added over all the outages. Each of them may strand as much as an Int can hold.
pub data Totals { stranded: i128, toppled: Int }

Totals is Ordered

pub fn Totals.new(survey: Survey) -> Totals {
  claim result.stranded == survey.outages.sum(each => each.settled().stranded)
  claim result.toppled == survey.outages.sum(each => toppled_sites(each))

  Totals {
    stranded: survey.outages.sum(each => i128(each.settled().stranded)),
    toppled: survey.outages.sum(each => each.toppled_count()),
  }
}

// `region` and `totals` are as the move leaves them. `better` has the positions of the outages that
// it makes better.
pub data Suggestion { move: Move, region: Region, totals: Totals, better: List<Size> }

// Returns none unless the move makes at least one outage better, and none worse.
pub fn try_move(now: Survey, move: Move) -> Suggestion? {
  proved require is_within(move, now.network)

  after = Survey(now.network.after(move))
  better = now.worse_than(after)
  if better.is_empty() or not after.worse_than(now).is_empty() { return none }
  Suggestion { move, region: after.network.regions[move.region], totals: Totals(after), better }
}

// These are compared in turn, and the lowest is the best.
pub data Rank {
  totals: Totals,
  changes_first_choice: Bool,
  places_moved: Int,
  region_name: Text,
  to: Size,
  from: Size,
}

Rank is Ordered

pub fn Suggestion.rank(self) -> Rank {
  Rank {
    totals: @totals,
    changes_first_choice: changes_first_choice(@move),
    places_moved: (@move.to - @move.from).abs(),
    region_name: @region.name,
    to: @move.to,
    from: @move.from,
  }
}
