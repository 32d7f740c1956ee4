// Which moves are worth suggesting, and how they're ranked.
part proofs/one_outcome

import ./network { Move, Network, Region, is_move, is_reordering, is_within, place_before }
import ./outage { toppled_sites }
import ./survey { Survey, is_worse, surveys_agree }

// Whether a suggestion may change a region's first choice.
pub type FirstChoices = forbidden | allowed

pub fn changes_first_choice(move: Move) -> Bool { move.from == 0 or move.to == 0 }

pub spec fn is_allowed(after: Network, before: Network, rule: FirstChoices) -> Bool {
  is_reordering(after, before)
    and (rule is :allowed
      or every at, region in before.regions { after.regions[at].lane[0] == region.lane[0] })
}

pub spec fn makes_none_worse(after: Survey, before: Survey) -> Bool {
  after.outages.size == before.outages.size
    and every at, outage in after.outages { not is_worse(outage, before.outages[at]) }
}

pub spec fn improves(after: Survey, before: Survey) -> Bool {
  makes_none_worse(after, before)
    and any at, outage in after.outages { is_worse(before.outages[at], outage) }
}

// The move leads from `now` to `after`, is allowed, and makes an outage better and none worse.
pub spec fn helps(move: Move, now: Survey, after: Survey, rule: FirstChoices) -> Bool {
  opaque

  is_move(after.network, now.network, move)
    and is_allowed(after.network, now.network, rule)
    and improves(after, now)
}

pub spec fn no_move_helps(now: Survey, rule: FirstChoices) -> Bool {
  every move: Move {
    every after: Survey { not helps(move, now, after, rule) }
  }
}

// What has to hold however many suggestions are taken.
pub spec fn does_no_harm(after: Survey, before: Survey, rule: FirstChoices) -> Bool {
  makes_none_worse(after, before) and is_allowed(after.network, before.network, rule)
}

pub proof fn still_no_harm(start: Survey, now: Survey, taken: Suggestion, rule: FirstChoices) {
  require does_no_harm(now, start, rule), is_sound(taken, now, rule)
  claim does_no_harm(taken.after, start, rule)

  prove helps(taken.move, now, taken.after, rule)
}

// The harm done, added over all the outages. Each of them may strand as much as an Int can hold.
pub data Totals { stranded: i128, toppled: Int }

Totals is Ordered

pub fn Totals.new(survey: Survey) -> Totals {
  claim result.stranded == survey.outages.sum(each => each.settled().stranded)
  claim result.toppled == survey.outages.sum(each => toppled_sites(each))

  Totals {
    stranded: survey.outages.sum(each => i128(each.settled().stranded)),
    toppled: survey.outages.sum(each => each.toppled_count()),
  }
}

// `region` and `totals` are as the move leaves them. `better` has the positions of the outages that
// it makes better.
pub data Suggestion {
  move: Move,
  region: Region,
  totals: Totals,
  better: List<Size>,
  after: ProofOnly<Survey>,
}

// The move helps, and all that the suggestion says of it is true.
pub spec fn is_sound(suggested: Suggestion, now: Survey, rule: FirstChoices) -> Bool {
  opaque

  move = suggested.move
  outages = suggested.after.outages
  helps(move, now, suggested.after, rule)
    and suggested.region == suggested.after.network.regions[move.region]
    and changes_first_choice(move)
      == (suggested.region.lane[0] != now.network.regions[move.region].lane[0])
    and suggested.totals.stranded == outages.sum(each => each.settled().stranded)
    and suggested.totals.toppled == outages.sum(each => toppled_sites(each))
    and suggested.better
      == range_list(0, now.outages.size).filter(at => is_worse(now.outages[at], outages[at]))
}

pub fn try_move(now: Survey, move: Move, rule: FirstChoices) -> Suggestion? {
  proved require is_within(move, now.network)
  claim if result is some(suggested) {
    suggested.move == move and is_sound(suggested, now, rule)
  } else {
    every after: Survey { not helps(move, now, after, rule) }
  }

  if move.from == move.to or (rule is :forbidden and changes_first_choice(move)) {
    prove every after: Survey { not helps(move, now, after, rule) } by {
      what_helps(move, now, after, rule)
    }

    return none
  }

  after = now.after(move)
  better = now.worse_than(after)
  if better.is_empty() or not after.worse_than(now).is_empty() {
    prove not improves(after, now)
    prove every other: Survey { not helps(move, now, other, rule) } by {
      if helps(move, now, other, rule) { one_outcome(move, now, after, other) }
    }

    return none
  }

  prove improves(after, now)
  proof first_choice_after(move, now.network, after.network)
  prove helps(move, now, after, rule)
  region = after.network.regions[move.region]
  Suggestion { move, region, totals: Totals(after), better, after: proof_only(after) }
}

// These are compared in turn, and the lowest is the best.
pub data Rank {
  totals: Totals,
  changes_first_choice: Bool,
  places_moved: Int,
  region_name: Text,
  to: Size,
  from: Size,
}

Rank is Ordered

pub fn Suggestion.rank(self) -> Rank {
  Rank {
    totals: @totals,
    changes_first_choice: changes_first_choice(@move),
    places_moved: (@move.to - @move.from).abs(),
    region_name: @region.name,
    to: @move.to,
    from: @move.from,
  }
}
