// Finds each region's best suggestion. It tries one move at a time, so that the caller can attend
// to the keys in between.
part proofs/region_order

import ./network { Move, Network, is_move, is_within }
import ./suggestion {
  FirstChoices, Rank, Suggestion, helps, is_allowed, is_sound, no_move_helps, one_rank, try_move,
}
import ./survey { Survey, surveys_agree }

pub type Search {
  pub readonly survey: Frozen<Survey>,
  pub readonly first_choices: FirstChoices,
  // Each region's best suggestion so far, best first.
  pub readonly found: List<Suggestion> = [],
  next: Move = Move { region: 0, from: 0, to: 0 },
}
  claim @next.region == @survey.network.regions.size or is_within(@next, @survey.network)
  claim every each in @found { is_sound(each, @survey.value, @first_choices) }
  claim is_ranked(@found)
  // No region with a move that helps has been passed over, and nor has a better move of its own.
  claim every move: Move {
    every after: Survey {
      if comes_before(move, @next) and helps(move, @survey.value, after, @first_choices) {
        @found.any(each => each.move.region == move.region)
      }
    }
  }
  claim every other: Suggestion {
    if comes_before(other.move, @next) and is_sound(other, @survey.value, @first_choices) {
      has_as_good(@found, other)
    }
  }

// The best is first, and no region is there twice.
spec fn is_ranked(found: [Suggestion]) -> Bool {
  found.all_distinct(each => each.move.region) and every at, each in found {
    every earlier in 0..at { found[earlier].rank() <= each.rank() }
  }
}

spec fn has_as_good(found: [Suggestion], other: Suggestion) -> Bool {
  any each in found {
    each.move.region == other.move.region and each.rank() <= other.rank()
  }
}

// This is the order in which moves are tried.
spec fn comes_before(move: Move, other: Move) -> Bool {
  (move.region, move.from, move.to) < (other.region, other.from, other.to)
}

pub fn Search.new(take survey: Frozen<Survey>, first_choices: FirstChoices) -> Search {
  Search { survey, first_choices }
}

pub fn Search.regions_done(self) -> Size { @next.region }

pub fn Search.is_done(self) -> Bool {
  claim if result {
    @found.is_empty() == no_move_helps(@survey.value, @first_choices)
  }

  prove if @found.first() is some(best) {
    helps(best.move, @survey.value, best.after, @first_choices)
  }

  @next.region == @survey.network.regions.size
}

pub fn Search.step(edit self) {
  require not @is_done()

  if try_move(@survey.value, @next, @first_choices) is some(suggested) {
    keep_if_best(edit @found, suggested)
    prove every other: Suggestion {
      if other.move == @next and is_sound(other, @survey.value, @first_choices) {
        other.rank() == suggested.rank()
      }
    } by {
      one_rank(other, suggested, @survey.value, @first_choices)
    }
  }

  @next = move_after(@next, @survey.network)
}

fn move_after(move: Move, network: Network) -> Move {
  proved require is_within(move, network)
  claim result.region == network.regions.size or is_within(result, network)
  claim every other: Move {
    if is_within(other, network) and comes_before(other, result) {
      other == move or comes_before(other, move)
    }
  }

  places = network.regions[move.region].lane.size
  if move.to + 1 < places { return Move { ..move, to: move.to + 1 } }
  if move.from + 1 < places { return Move { ..move, from: move.from + 1, to: 0 } }
  Move { region: move.region + 1, from: 0, to: 0 }
}

fn keep_if_best(edit found: List<Suggestion>, suggested: Suggestion) {
  proved require is_ranked(found)
  claim is_ranked(found)
  claim every each in found { each == suggested or (old found).has(each) }
  claim has_as_good(found, suggested)
  claim every other: Suggestion {
    if has_as_good(old found, other) { has_as_good(found, other) }
  }

  if found.find_where(each => each.move.region == suggested.move.region) is some(at) {
    if found[at].rank() <= suggested.rank() { return }
    found[at] = suggested
  } else {
    found.push(suggested)
  }

  found.sort_by(each => each.rank())
}
