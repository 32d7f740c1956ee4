// Plans suggested moves one after another, searching again after each. It works on its own copy of
// the lanes, so planning changes nothing on the screen.
import ./network { Network, is_history }
import ./search { Search }
import ./suggestion {
  FirstChoices, Suggestion, does_no_harm, no_move_helps, one_outcome, still_no_harm,
}
import ./survey { Survey }

pub const nothing_helps = "No single move helps"

pub type Advisor {
  pub readonly planned: List<Suggestion> = [],
  // This is of the lanes as those moves leave them.
  pub readonly search: Search,
  pub readonly is_planning_all: Bool = false,
  // The lanes at first, and then after each planned move.
  pub readonly history: ProofOnly<List<Network>>,
  pub readonly start: ProofOnly<Survey>,
}
  claim does_no_harm(@search.survey.value, @start, @search.first_choices)
  claim if @planned.is_empty() { @search.survey.value == @start }
  claim is_history(@history, @planned.map(each => each.move))
  claim @history[0] == @start.network and @history[@planned.size] == @search.survey.network

pub fn Advisor.new(take survey: Frozen<Survey>, first_choices: FirstChoices) -> Advisor {
  Advisor {
    history: proof_only([survey.network]),
    start: proof_only(survey.value),
    search: Search(survey, first_choices),
  }
}

// Adds one of the moves that the search has found to the plan.
pub fn Advisor.plan_one(edit self, row: Size) {
  require row < @search.found.size

  chosen = @search.found[row]
  after = @search.survey.after(chosen.move)
  proof one_outcome(chosen.move, @search.survey.value, after, chosen.after)
  proof still_no_harm(@start, @search.survey.value, chosen, @search.first_choices)
  @planned.push(chosen)
  @search = Search(Frozen.of(after), @search.first_choices)
  @history = proof_only(@history + [@search.survey.network])
}

// From now on, each search that ends is followed by its best move, until no move helps.
pub fn Advisor.plan_all(edit self) { @is_planning_all = true }

pub fn Advisor.is_done(self) -> Bool {
  @search.is_done() and (not @is_planning_all or @search.found.is_empty())
}

// Whether the last search has ended, after at least one move was planned.
pub fn Advisor.has_moves_ready(self) -> Bool { @is_done() and not @planned.is_empty() }

// Whether to say that no single move helps.
pub fn Advisor.has_found_nothing(self) -> Bool {
  claim if result { no_move_helps(@start, @search.first_choices) }

  @search.is_done() and @search.found.is_empty() and @planned.is_empty()
}

// Each step costs about as much as one move by hand.
pub fn Advisor.step(edit self) {
  require not @is_done()

  if @search.is_done() { @plan_one(0) } else { @search.step() }
}

// Plans all the moves, without a pause.
pub fn follow_all(take survey: Frozen<Survey>, first_choices: FirstChoices) -> Advisor {
  claim result.start == old survey.value and result.search.first_choices == first_choices
  claim no_move_helps(result.search.survey.value, first_choices)

  var advisor = Advisor(survey, first_choices)
  advisor.plan_all()
  while not advisor.is_done() { advisor.step() }
  advisor
}
