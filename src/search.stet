// Finds each region's best suggestion. It tries one move at a time, so that the caller can attend
// to the keys in between.
import ./network { Move, Network }
import ./suggestion { FirstChoices, Suggestion, try_move }
import ./survey { Survey }

pub type Search {
  pub readonly survey: Frozen<Survey>,
  pub readonly first_choices: FirstChoices,
  // Each region's best suggestion so far, best first.
  pub readonly found: List<Suggestion> = [],
  next: Move = Move { region: 0, from: 0, to: 0 },
}

pub fn Search.new(take survey: Frozen<Survey>, first_choices: FirstChoices) -> Search {
  Search { survey, first_choices }
}

pub fn Search.regions_done(self) -> Size { @next.region }

pub fn Search.is_done(self) -> Bool { @next.region == @survey.network.regions.size }

pub fn Search.step(edit self) {
  require not @is_done()

  move = @next
  if move.from != move.to and @first_choices.permits(move) {
    if try_move(@survey.value, move) is some(suggested) { keep_if_best(edit @found, suggested) }
  }

  @next = move_after(move, @survey.network)
}

fn move_after(move: Move, network: Network) -> Move {
  places = network.regions[move.region].lane.size
  if move.to + 1 < places { return Move { ..move, to: move.to + 1 } }
  if move.from + 1 < places { return Move { ..move, from: move.from + 1, to: 0 } }
  Move { region: move.region + 1, from: 0, to: 0 }
}

fn keep_if_best(edit found: List<Suggestion>, suggested: Suggestion) {
  if found.find_where(each => each.move.region == suggested.move.region) is some(at) {
    if found[at].rank() <= suggested.rank() { return }
    found[at] = suggested
  } else {
    found.push(suggested)
  }

  found.sort_by(each => each.rank())
}
