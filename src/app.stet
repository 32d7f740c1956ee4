// The state of the interface, and what the operator can do to it. This module knows nothing about
// the screen or the keys.
import ./advisor { Advisor }
import ./ledger { Ledger, has_lane }
import ./network {
  Move, Network, SiteId, is_history, is_move, is_reordering, is_swap, reverse_undoes,
}
import ./outage { Outage }
import ./suggestion { FirstChoices, does_no_harm, no_move_helps }
import ./survey { Survey, is_worse }

pub table Direction | step: Int {
  earlier           | -1
  later             | 1
}

// Why the lanes weren't saved, in words for the operator, and whether the file may hold them
// anyway.
pub data NotSaved { reason: Text, may_be_in_file: Bool = false }

// What the status line has to say, until a lane changes again or a question is withdrawn. `changed`
// names the regions whose lane on the screen a reload has changed.
pub type Notice =
  | saved
  | not_saved(reason: Text)
  | reloaded(changed: Frozen<List<Text>>)
  | not_reloaded(reason: Text)
  | confirm_reload
  | confirm_quit

pub type App {
  // The lanes as they are now. These are frozen because the whole App is copied for each key.
  pub readonly survey: Frozen<Survey>,
  // Which of the operator's lanes are saved, and which have to be printed at the end.
  pub readonly ledger: Ledger,
  // The selected region, the selected place in its lane, and the selected outage.
  pub readonly region: Size = 0,
  pub readonly place: Size = 0,
  pub readonly outage: Size = 0,
  // While the operator steps through that outage, the round on the screen and the site selected
  // there.
  pub readonly round: Size? = none,
  pub readonly site: SiteId = 0,
  // While the list of suggestions is open, what fills it and the row that's selected.
  pub readonly advisor: Advisor? = none,
  pub readonly suggestion: Size = 0,
  pub readonly first_choices: FirstChoices = :forbidden,
  pub readonly notice: Notice? = none,
  moves: List<Move> = [],
  // The lanes as they were opened or reloaded, and then after each of those moves.
  history: ProofOnly<List<Network>>,
  // How many of those moves came before each change that one undo takes back.
  undo_points: List<Size> = [],
}
  // Whatever is done, the lanes are those that were opened or reloaded, in some order.
  claim is_history(@history, @moves) and @history[@moves.size] == @survey.network
  claim every at, point in @undo_points {
    point < @moves.size and every earlier in 0..at { @undo_points[earlier] < point }
  }
  claim @moves.is_empty() or @undo_points.first() == 0
  // The suggestions start from the lanes as they are now.
  claim if @advisor is some(advice) {
    advice.start == @survey.value
      and advice.search.first_choices == @first_choices
      and (advice.is_planning_all or advice.planned.is_empty())
  }
  claim every method except [switch_first_choices] { @first_choices == old @first_choices }
  claim is_reordering(@ledger.baseline.network, @history[0])
  claim every each in @ledger.unsettled { is_reordering(each.network, @history[0]) }
  // The cursor is always on a site.
  claim @region < @survey.network.regions.size
    and @place < @survey.network.regions[@region].lane.size
  claim @outage < @survey.outages.size and @site < @survey.network.sites.size
  // Neither "Saved." nor "Reloaded." is shown beside unsaved lanes, and only a save or a reload
  // changes which lanes count as saved or replaced.
  claim if @notice is some(:saved) | some(:reloaded(_)) {
    @survey.network == @ledger.baseline.network and @ledger.unsettled.is_empty()
  }
  claim every method except [save, reload] { @ledger == old @ledger }
  // Only a move, a suggestion, an undo or a reload changes the lanes. A search never does, since no
  // key can be read while it runs.
  claim every method except [
    move_site,
    undo,
    make_selected_move,
    make_planned_moves,
    apply_plan,
    reload,
  ] {
    @history == old @history and @undo_points == old @undo_points
  }

pub fn App.new(take network: Network) -> App {
  claim result.history == [old network] and result.first_choices is :forbidden

  start = Frozen.of(Survey(network))
  App { survey: start, ledger: Ledger(start), history: proof_only([start.network]) }
}

pub fn App.network(self) -> read Network { @survey.network }

pub fn App.selected_outage(self) -> read Outage { @survey.outages[@outage] }

pub fn App.is_changed(self, region: Size) -> Bool { @ledger.is_unsaved(@network(), region) }

pub fn App.has_changes(self) -> Bool { @ledger.has_unsaved(@network()) }

// The positions of the outages that the unsaved changes have made worse, and better.
pub data Effect { worse: List<Size>, better: List<Size> }

pub fn App.effect_of_changes(self) -> Effect {
  spec now = @survey.outages
  spec was = @ledger.baseline.outages
  claim every at: Size {
    result.worse.has(at) == (at < now.size and is_worse(now[at], was[at]))
      and result.better.has(at) == (at < now.size and is_worse(was[at], now[at]))
  }

  // An outage that now strands more queries is always flagged, and is never called better.
  claim every at, outage in now {
    if outage.settled().stranded > was[at].settled().stranded {
      result.worse.has(at) and not result.better.has(at)
    }
  }

  saved = @ledger.baseline.value
  Effect { worse: @survey.worse_than(saved), better: saved.worse_than(@survey.value) }
}

fn App.lane_size(self) -> Size { @network().regions[@region].lane.size }

// The cursor keeps its place if the new lane is long enough, and otherwise goes to the last site.
pub fn App.select_region(edit self, region: Size) {
  require region < @network().regions.size

  @place = min(@place, @network().regions[region].lane.size - 1)
  @region = region
}

pub fn App.select_outage(edit self, outage: Size) {
  require outage < @survey.outages.size

  @outage = outage
}

pub fn App.select_site(edit self, site: SiteId) {
  require site < @network().sites.size

  @site = site
}

pub fn App.open_rounds(edit self) { @round = 0 }

pub fn App.close_rounds(edit self) { @round = none }

pub fn App.step_round(edit self, direction: Direction) {
  round = (@round else return) + direction.step
  if 0 <= round < @selected_outage().rounds.size { @round = round }
}

// Returns none at that end of the lane.
fn App.next_place(self, direction: Direction) -> Size? {
  place = @place + direction.step
  if 0 <= place < @lane_size() { place } else { none }
}

pub fn App.move_cursor(edit self, direction: Direction) {
  @place = @next_place(direction) else return
}

// Moves the selected site one place along its lane, and tries every outage again.
pub fn App.move_site(edit self, direction: Direction) {
  spec to = old @place + direction.step
  claim if 0 <= to < (old @survey.network).regions[old @region].lane.size {
    is_swap(@survey.network, old @survey.network, old @region, old @place, to)
      and @history == old @history + [@survey.network]
      and @undo_points == old @undo_points + [(old @moves).size]
      and @region == old @region
      and @place == to
  } else {
    @survey == old @survey and is_no_change(self, old self)
  }

  move = Move { region: @region, from: @place, to: @next_place(direction) else return }
  @follow(move)
  @survey = Frozen.of(@survey.after(move))
  @undo_points.push(@moves.size)
  @moves.push(move)
  @history = proof_only(@history + [@survey.network])
}

// Takes back the latest change that hasn't been taken back yet, if there is one.
pub fn App.undo(edit self) {
  claim @history == (old @history)[..((old @undo_points).last() else 0) + 1]
  claim @undo_points == (old @undo_points)[..max((old @undo_points).size - 1, 0)]

  kept = @undo_points.last() else return
  @follow(@moves[kept].reversed())
  var lanes = copy @network()
  for at in reverse kept..@moves.size {
    invariant lanes == @history[at]

    lanes.move_site(@moves[at].reversed())
    proof reverse_undoes(@history[at], @history[at + 1], lanes, @moves[at])
  }

  @survey = Frozen.of(Survey(lanes))
  _ = @undo_points.pop()
  @moves.truncate(kept)
  @history = proof_only(@history[..kept + 1])
}

// The cursor follows the site that moves, and what was said about the old lanes is dropped.
fn App.follow(edit self, move: Move) {
  require move.region < @network().regions.size
  require move.to < @network().regions[move.region].lane.size

  @region = move.region
  @place = move.to
  @notice = none
  @advisor = none
}

pub fn App.open_suggestions(edit self) {
  @advisor = Advisor(@survey, @first_choices)
  @suggestion = 0
}

pub fn App.close_suggestions(edit self) {
  // Whatever a search has found is gone, so it can't change a lane later.
  claim @advisor is none

  @advisor = none
}

pub fn App.select_suggestion(edit self, row: Size) { @suggestion = row }

// Allows changes of first choice, or forbids them, and starts the list again.
pub fn App.switch_first_choices(edit self) {
  @close_suggestions()
  @first_choices = if @first_choices is :allowed { :forbidden } else { :allowed }
  @open_suggestions()
}

pub fn App.is_searching(self) -> Bool { @advisor is some(advice) and not advice.is_done() }

pub fn App.has_moves_ready(self) -> Bool { @advisor is some(advice) and advice.has_moves_ready() }

// One undo would restore the lanes as they were, and leave the same changes to undo.
spec fn is_one_change(now: App, was: App) -> Bool {
  now.undo_points == was.undo_points + [was.moves.size] and was.history.is_prefix_of(now.history)
}

spec fn is_no_change(now: App, was: App) -> Bool {
  now.undo_points == was.undo_points and now.history == was.history
}

pub fn App.search_further(edit self) {
  require @is_searching()

  if edit @advisor is some(advice) { advice.step() }
}

// Makes the selected move, once the list is complete.
pub fn App.make_selected_move(edit self) {
  claim does_no_harm(@survey.value, old @survey.value, @first_choices)
  claim if old @advisor is some(shown)
      and shown.is_done()
      and shown.search.found.get(old @suggestion) is some(chosen) {
    is_move(@survey.network, old @survey.network, chosen.move) and is_one_change(self, old self)
  } else {
    is_no_change(self, old self)
  }

  var advice = copy (@advisor else return)
  if not advice.is_done() or advice.search.found.is_empty() { return }
  advice.plan_one(@suggestion)
  @apply_plan(advice)
}

// Has the search go on from each best move to the next. This changes no lane.
pub fn App.plan_all_moves(edit self) {
  if edit @advisor is some(advice) { advice.plan_all() }
}

// Makes all those moves, once the last search has ended. If the list was closed, there are none.
pub fn App.make_planned_moves(edit self) {
  claim does_no_harm(@survey.value, old @survey.value, @first_choices)
  claim if old @advisor is some(advice) and advice.has_moves_ready() {
    advice.is_planning_all
      and is_one_change(self, old self)
      and no_move_helps(@survey.value, @first_choices)
  } else {
    is_no_change(self, old self)
  }

  if @advisor is some(advice) and advice.has_moves_ready() { @apply_plan(advice) }
}

// Puts the advisor's planned moves into the lanes, if there are any, as one change.
fn App.apply_plan(edit self, advice: Advisor) {
  proved require advice.start == @survey.value

  last = advice.planned.last() else return
  @follow(last.move)
  @survey = advice.search.survey
  @undo_points.push(@moves.size)
  @moves += advice.planned.map(each => each.move)
  @history = proof_only(@history + advice.history[1..])
}

pub fn App.save(edit self, write: fn(Network) fails NotSaved) {
  // A save always says how it went, and the ledger agrees with what it says.
  spec was = old @ledger
  claim if @notice is some(:saved) {
    @ledger == was.after_save(@survey)
  } else {
    @notice is some(:not_saved(_))
      and (@ledger == was or @ledger == was.after_unsettled_save(@survey))
  }

  write(@network()) catch failure {
    if failure.may_be_in_file { @ledger = @ledger.after_unsettled_save(@survey) }
    @notice = :not_saved(failure.reason)
    return
  }

  @ledger = @ledger.after_save(@survey)
  @notice = :saved
}

pub spec fn is_same_but_notice(now: App, was: App) -> Bool {
  identical(now, App { ..was, notice: now.notice })
}

// The region and the site with the same names are selected, or the first of each that has gone.
spec fn keeps_cursor(now: App, was: App) -> Bool {
  lanes = now.survey.network
  selected = was.survey.network.regions[was.region]
  site_name = was.survey.network.sites[selected.lane[was.place]].name
  if every region in lanes.regions { region.name != selected.name } {
    return now.region == 0 and now.place == 0
  }

  lane = lanes.regions[now.region].lane
  lanes.regions[now.region].name == selected.name
    and if any site in lane { lanes.sites[site].name == site_name } {
      lanes.sites[lane[now.place]].name == site_name
    } else {
      now.place == 0
    }
}

// The loss of the site with the same name is selected, or else "all sites up".
spec fn keeps_outage(now: App, was: App) -> Bool {
  lost = now.survey.outages[now.outage].lost
  was_lost = was.survey.outages[was.outage].lost else return lost is none
  every id, site in now.survey.network.sites {
    (lost == id) == (site.name == was.survey.network.sites[was_lost].name)
  }
}

// Starts again from the network that the file now describes. If that would drop an unsaved lane,
// the operator has to ask twice, and the first request returns false.
pub fn App.reload(edit self, take fresh: Network) -> Bool {
  spec was = old self
  claim if not was.has_changes() or was.notice is some(:confirm_reload) { result }
  claim if result {
    @survey.network == old fresh
      and @ledger == was.ledger.after_reload(was.survey.network, @survey)
      and @history == [old fresh]
      and @notice is some(:reloaded(_))
      and keeps_cursor(self, was)
      and keeps_outage(self, was)
  } else {
    @notice is some(:confirm_reload) and is_same_but_notice(self, was)
  }

  // No unsaved lane leaves the screen unless the operator was asked, and it's then kept for
  // printing.
  claim every at, region in was.survey.network.regions {
    line = was.survey.network.lane_line(region)
    not was.is_changed(at)
      or has_lane(@survey.network, line)
      or (was.notice is some(:confirm_reload) and @ledger.replaced_unsaved.has(line))
  }

  if @notice is not some(:confirm_reload)
      and not @ledger.dropped_by_reload(@network(), fresh).is_empty() {
    @notice = :confirm_reload
    return false
  }

  changed = fresh.regions_changed_from(@network())
  (region, place) = @cursor_in(fresh)
  outage = @outage_in(fresh)
  site = @site_in(fresh, @site) else 0
  reopened = App(fresh)
  ledger = @ledger.after_reload(@network(), reopened.survey)
  self = App {
    ..reopened,
    ledger,
    region,
    place,
    outage,
    site,
    first_choices: @first_choices,
    notice: :reloaded(Frozen.of(changed)),
  }

  true
}

// The position that one of these sites has in another network.
fn App.site_in(self, other: Network, site: SiteId) -> SiteId? {
  other.find_site(@network().sites[site].name)
}

// The selected region and its selected site, or the first of each that has gone.
fn App.cursor_in(self, other: Network) -> (Size, Size) {
  selected = @network().regions[@region]
  region = other.find_region(selected.name) else return (0, 0)
  site = @site_in(other, selected.lane[@place]) else return (region, 0)
  (region, other.regions[region].lane.find(site) else 0)
}

// The selected outage, or "all sites up" if its site has gone.
fn App.outage_in(self, other: Network) -> Size {
  lost = @selected_outage().lost else return 0
  site = @site_in(other, lost) else return 0
  site + 1
}

pub fn App.refuse_reload(edit self, take reason: Text) { @notice = :not_reloaded(reason) }

// Returns true if the program should end. With unsaved changes, the operator has to ask twice.
pub fn App.ask_to_quit(edit self) -> Bool {
  spec lanes = old @survey.network
  spec is_in_file = lanes == old @ledger.baseline.network
    and every each in old @ledger.unsettled { lanes == each.network }
  claim result == (is_in_file or old @notice is some(:confirm_quit))

  if not @has_changes() or @notice is some(:confirm_quit) { return true }
  @notice = :confirm_quit
  false
}

// After this, a request to reload or to quit has to be made twice again.
pub fn App.withdraw_question(edit self) {
  claim @notice is not some(:confirm_reload) | some(:confirm_quit)
  claim is_same_but_notice(self, old self)

  if @notice is some(:confirm_reload) | some(:confirm_quit) { @notice = none }
}
