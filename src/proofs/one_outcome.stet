// Trying a move once is enough to judge it, and the moves that aren't tried can't help.
part of suggestion

pub proof fn one_outcome(move: Move, now: Survey, a: Survey, b: Survey) {
  require is_move(a.network, now.network, move), is_move(b.network, now.network, move)
  claim a == b

  prove a.network.regions == b.network.regions

  surveys_agree(a, b)
}

pub proof fn one_rank(a: Suggestion, b: Suggestion, now: Survey, rule: FirstChoices) {
  require is_sound(a, now, rule), is_sound(b, now, rule), a.move == b.move
  claim a.rank() == b.rank()

  one_outcome(a.move, now, a.after, b.after)
}

proof fn first_choice_after(move: Move, now: Network, after: Network) {
  require is_move(after, now, move), move.from != move.to
  claim changes_first_choice(move)
    == (after.regions[move.region].lane[0] != now.regions[move.region].lane[0])
}

proof fn what_helps(move: Move, now: Survey, after: Survey, rule: FirstChoices) {
  claim if helps(move, now, after, rule) {
    move.from != move.to and (rule is :allowed or not changes_first_choice(move))
  }

  if not helps(move, now, after, rule) { return }
  if move.from == move.to {
    one_outcome(move, now, after, now)
  } else {
    first_choice_after(move, now.network, after.network)
  }
}
