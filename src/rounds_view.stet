// The screen that steps through one outage, round by round.
import extra/term_ui as ui
import extra/tui { Run, Style }
import ./app { App }
import ./keyboard
import ./layout { Area, Column, Split }
import ./look
import ./network { Network, SiteId }
import ./routing { Traffic, serving_site }
import ./survey { link_arrow }

// A longer name is cut short, to leave room for where the region's queries go.
const widest_region_name = 40

pub fn show(edit app: App, at: Size, screen_columns: Size) {
  width: Size = max(screen_columns - look.dialog_margin, 0)
  title = look.whole_words("Round {at + 1} of {app.selected_outage().rounds.size}", width)
  ui.dialog("rounds", title, width: :fill, height: :fill, () => {
    chain = chain_runs(app.survey.links(app.selected_outage()), at)
    ui.column(height: :at_most(3), () => ui.styled_text(copy chain))
    ui.with_size((_, height) => {
      split = split_tables(app, Area { width, height })
      look.show_split(split, () => {
        app.select_site(sites_table(app, at, split.first))
        app.select_region(regions_table(app, at, split.second))
      })
    })

    show_totals(app.network(), app.selected_outage().rounds[at], width)

    look.show_keys([("←→", "round"), ("↑↓", "scroll"), ("tab", "panel"), ("esc", "back")])
    if ui.is_pressed(:left) { app.step_round(:earlier) }
    if ui.is_pressed(:right) { app.step_round(:later) }
    if keyboard.is_escape_pressed() or ui.is_pressed(:enter) or ui.is_pressed(:char('q')) {
      app.close_rounds()
    }
  })
}

// The two tables go side by side if all their columns fit with the sites' names whole, and are
// otherwise stacked. That's judged by the widest round, so that they stay in place from one round
// to the next.
fn split_tables(app: App, area: Area) -> Split {
  network = app.network()
  round_count = app.selected_outage().rounds.size
  widths = List.filled_by(round_count, at => look.table_width(sites_columns(app, at)))
  rest_of_name = look.whole_site_name_width(network) - look.site_name_width(network)
  reason_width = look.failure_text(:withdrawn(round_count)).size
  sites_width = (widths.max() else 0) + rest_of_name + 1 + reason_width
  regions_width = look.table_width(regions_columns(network)) + rest_of_name
  usual_width = area.width * 3 / 5
  if sites_width + regions_width <= area.width {
    area.side_by_side(usual_width.clamp(sites_width, area.width - regions_width))
  } else if area.height >= 2 * look.table_height(1) {
    area.stacked(look.table_height(network.sites.size), look.table_height(network.regions.size))
  } else {
    area.side_by_side(usual_width)
  }
}

fn show_totals(network: Network, round: Traffic, width: Size) {
  served = round.served().with_commas()
  demand = network.regions.sum(region => region.demand).with_commas()

  // The line wraps between words, unless one is too wide for a row. The demand is the widest
  // figure.
  if demand.size > width { return }
  ui.text("{served} served + {round.stranded.with_commas()} stranded = {demand} demand")
}

// The links that are down in this round are bold, and the one that's about to withdraw is marked.
fn chain_runs(links: [Text], at: Size) -> List<Run> {
  var runs = List<Run>()
  for index, link in links {
    if index > 0 { runs.push(Run { text: link_arrow, style: look.muted }) }
    style = if index <= at {
      Style { bold: true }
    } else if index == at + 1 {
      Style { ..look.bad, reverse: true }
    } else {
      look.muted
    }

    runs.push(Run { text: link, style })
  }

  runs
}

// The first column has the site's name, and then a gauge or why the site is down.
fn sites_columns(app: App, at: Size) -> List<Column> {
  round = app.selected_outage().rounds[at]
  sites = app.network().sites
  name_width = max("Site".size, look.site_name_width(app.network()))
  [
    Column { title: "Site", width: name_width, holds: :vital_text, fills: true },
    look.number_column("Load", round.loads.map(load => Int(load))),
    look.number_column("Limit", sites.map(site => Int(site.limit))),
    look.number_column(
      "Spare",
      List.filled_by(sites.size, id => app.survey.site_spare(app.outage, at, id)),
    ),
  ]
}

fn sites_table(app: App, at: Size, area: Area) -> SiteId {
  round = app.selected_outage().rounds[at]
  sites = app.network().sites
  columns = sites_columns(app, at)
  widest_name = max(columns[0].width, look.whole_site_name_width(app.network()))
  look.show_table("Sites", area, columns, sites.size, app.site, (id, column, width) => {
    site = sites[id]
    name_width = min(widest_name, width)
    if not round.is_up[id] and app.selected_outage().failure_of(id) is some(failure) {
      if column > 0 { return ui.label("") }

      // A long name leaves room for the reason.
      reason = look.failure_text(failure)
      kept_width = min(name_width, max(width - 1 - reason.size, columns[0].width))
      return name_and_state(site.name, look.failed, kept_width, width, room => {
        [Run { text: look.whole_words(reason, room), style: look.muted }]
      })
    }

    spare = app.survey.site_spare(app.outage, at, id)
    style = if spare < 0 { look.bad } else { look.plain }
    match column {
      0 => name_and_state(site.name, style, name_width, width, room => {
        look.gauge(round.loads[id], site.limit, room)
      })
      1 => look.show_number(round.loads[id], style)
      2 => look.show_number(site.limit, style)
      else => look.show_number(spare, style)
    }
  })
}

// `state` is given the room that the name leaves, if there's any.
fn name_and_state(
  name: Str,
  style: Style,
  name_width: Size,
  width: Size,
  state: fn(Size) -> List<Run>,
) {
  ui.row(gap: 1, () => {
    ui.label(name, style: style, width: :fixed(name_width))
    room = width - name_width - 1
    if room > 0 {
      ui.styled_text(state(room), wraps: false, width: :fixed(room))
    }
  })
}

fn regions_columns(network: Network) -> List<Column> {
  destination_width = max(look.site_name_width(network), destination(network, none).size)
  [
    look.region_column(min(look.region_name_width(network), widest_region_name)),
    Column { title: "Goes to", width: destination_width, holds: :vital_text, fills: true },
  ]
}

// Shows where each region's queries go. If this round has moved them and there's room, it also
// shows where they went before.
fn regions_table(app: App, at: Size, area: Area) -> Size {
  rounds = app.selected_outage().rounds
  regions = app.network().regions
  columns = regions_columns(app.network())
  look.show_table("Regions", area, columns, regions.size, app.region, (row, column, width) => {
    region = regions[row]
    now = serving_site(region.lane, rounds[at].is_up)
    before = if at == 0 {
      region.lane.first()
    } else {
      serving_site(region.lane, rounds[at - 1].is_up)
    }

    style = if now is none { look.bad } else if now != before { look.warning } else { look.plain }
    goes_to = destination(app.network(), now)
    move = destination(app.network(), before) + link_arrow + goes_to
    shows_move = now != before and tui.display_width(move) <= width
    match column {
      0 => ui.label(region.name, style: style)
      else => ui.label(if shows_move { move } else { goes_to }, style: style)
    }
  })
}

fn destination(network: Network, site: SiteId?) -> Text {
  if site is some(id) { network.sites[id].name } else { "stranded" }
}
