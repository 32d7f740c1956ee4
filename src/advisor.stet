// Takes suggestions one after another, on its own copy of the lanes, searching again after each.
import ./network { Network, is_history }
import ./search { Search }
import ./suggestion { FirstChoices, Suggestion }
import ./survey { Survey }

pub const nothing_helps = "No single move helps"

pub type Advisor {
  pub readonly taken: List<Suggestion> = [],
  // This is of the lanes as those moves leave them.
  pub readonly search: Search,
  pub readonly is_taking_all: Bool = false,
  // The lanes at first, and then after each move that was taken.
  pub readonly history: ProofOnly<List<Network>>,
}
  claim is_history(@history, @taken.map(each => each.move))
  claim @history[@taken.size] == @search.survey.network

pub fn Advisor.new(take survey: Frozen<Survey>, first_choices: FirstChoices) -> Advisor {
  Advisor { history: proof_only([survey.network]), search: Search(survey, first_choices) }
}

// Makes one of the moves that the search has found.
pub fn Advisor.take_one(edit self, row: Size) {
  require row < @search.found.size

  chosen = @search.found[row]
  after = @search.survey.after(chosen.move)
  @taken.push(chosen)
  @search = Search(Frozen.of(after), @search.first_choices)
  @history = proof_only(@history + [@search.survey.network])
}

// From now on, each search that ends is followed by its best move, until no move helps.
pub fn Advisor.take_all(edit self) { @is_taking_all = true }

pub fn Advisor.is_done(self) -> Bool {
  @search.is_done() and (not @is_taking_all or @search.found.is_empty())
}

// Whether to say that no single move helps.
pub fn Advisor.has_found_nothing(self) -> Bool {
  @search.is_done() and @search.found.is_empty() and @taken.is_empty()
}

// Each step costs about as much as one move by hand.
pub fn Advisor.step(edit self) {
  require not @is_done()

  if @search.is_done() { @take_one(0) } else { @search.step() }
}

// Takes all the suggestions, without a pause.
pub fn follow_all(take survey: Frozen<Survey>, first_choices: FirstChoices) -> Advisor {
  var advisor = Advisor(survey, first_choices)
  advisor.take_all()
  while not advisor.is_done() { advisor.step() }
  advisor
}
