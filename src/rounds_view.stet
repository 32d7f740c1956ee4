// The screen that steps through one outage, round by round.
import extra/term_ui as ui
import extra/tui { Run, Style }
import ./app { App }
import ./fit
import ./keyboard
import ./layout { Area, Column, Split }
import ./look
import ./network { Network, Rate, Site, SiteId }
import ./outage { Failure }
import ./routing { Traffic, serving_site }
import ./survey { link_arrow }
import ./tables
import ./widgets

// A longer name is cut short, to leave room for where the region's queries go.
const widest_region_name = 40

pub fn show(edit app: App, at: Size, screen_columns: Size) {
  width: Size = max(screen_columns - look.dialog_margin, 0)
  title = fit.whole_words("Round {at + 1} of {app.selected_outage().rounds.size}", width)
  ui.dialog("rounds", title, width: :fill, height: :fill, () => {
    chain = chain_runs(app.survey.links(app.selected_outage()), at)
    ui.column(height: :at_most(3), () => ui.styled_text(copy chain))
    ui.with_size((_, height) => {
      split = split_tables(app, Area { width, height })
      tables.show_split(split, () => {
        app.select_site(sites_table(app, at, split.first))
        app.select_region(regions_table(app, at, split.second))
      })
    })

    show_totals(app.network(), app.selected_outage().rounds[at], width)

    widgets.show_keys([("←→", "round"), ("↑↓", "scroll"), ("tab", "panel"), ("esc", "back")])
    if ui.is_pressed(:left) { app.step_round(:earlier) }
    if ui.is_pressed(:right) { app.step_round(:later) }
    if keyboard.is_escape_pressed() or ui.is_pressed(:enter) or ui.is_pressed(:char('q')) {
      app.close_rounds()
    }
  })
}

// The two tables go side by side if all their columns fit, with the sites' names whole in both, and
// are otherwise stacked. That's judged by the widest round, so that they stay in place from one
// round to the next.
fn split_tables(app: App, area: Area) -> Split {
  network = app.network()
  round_count = app.selected_outage().rounds.size
  whole_name = look.site_name_width(network)
  widths = List.filled_by(round_count, at => tables.table_width(sites_columns(app, at, whole_name)))
  reason_width = widgets.failure_text(:withdrawn(round_count)).size
  sites_width = (widths.max() else 0) + 1 + reason_width
  regions_width = tables.table_width(regions_columns(network, whole_name))
  usual_width = area.width * 3 / 5
  if sites_width + regions_width <= area.width {
    area.side_by_side(usual_width.clamp(sites_width, area.width - regions_width))
  } else if area.height >= 2 * tables.table_height(1) {
    area.stacked(tables.table_height(network.sites.size), tables.table_height(network.regions.size))
  } else {
    area.side_by_side(usual_width)
  }
}

fn show_totals(network: Network, round: Traffic, width: Size) {
  served = round.served().with_commas()
  demand = network.regions.sum(region => region.demand).with_commas()

  // The line wraps between words, unless one is too wide for a row. The demand is the widest
  // figure.
  if demand.size > width { return }
  ui.text("{served} served + {round.stranded.with_commas()} stranded = {demand} demand")
}

// The links that are down in this round are bold, and the one that's about to withdraw is marked.
fn chain_runs(links: [Text], at: Size) -> List<Run> {
  var runs = List<Run>()
  for index, link in links {
    if index > 0 { runs.push(Run { text: link_arrow, style: look.muted }) }
    style = if index <= at {
      look.bold
    } else if index == at + 1 {
      Style { ..look.bad, reverse: true }
    } else {
      look.muted
    }

    runs.push(Run { text: link, style })
  }

  runs
}

const sites_heading = "Site"

// The first column has the site's name, and then a gauge or why the site is down. It's given
// `name_width` ahead of the figures, and then whatever they leave.
fn sites_columns(app: App, at: Size, name_width: Size) -> List<Column> {
  round = app.selected_outage().rounds[at]
  sites = app.network().sites
  spare = List.filled_by(sites.size, id => app.survey.site_spare(app.outage, at, id))
  [
    Column {
      title: sites_heading,
      width: max(sites_heading.size, name_width),
      holds: :vital_text,
      fills: true,
    },
    tables.number_column("Load", round.loads.map(load => Int(load))),
    tables.number_column("Limit", sites.map(site => Int(site.limit))),
    tables.number_column("Spare", spare),
  ]
}

fn sites_table(app: App, at: Size, area: Area) -> SiteId {
  network = app.network()
  outage = app.selected_outage()
  columns = sites_columns(app, at, look.capped_site_name_width(network))
  whole_name = max(sites_heading.size, look.site_name_width(network))
  tables.show_table("Sites", area, columns, network.sites.size, app.site, (id, column, width) => {
    site = network.sites[id]
    if not outage.rounds[at].is_up[id] and outage.failure_of(id) is some(failure) {
      down_site_cell(site, failure, column, width, whole_name)
    } else {
      spare = app.survey.site_spare(app.outage, at, id)
      up_site_cell(site, outage.rounds[at].loads[id], spare, column, width, whole_name)
    }
  })
}

// The gauge gives way first, and then the name.
fn up_site_cell(site: Site, load: Rate, spare: Int, column: Size, width: Size, whole_name: Size) {
  style = if spare < 0 { look.bad } else { look.plain }
  match column {
    0 => name_and_state(
      site.name,
      style,
      whole_name,
      width,
      room => widgets.gauge(load, site.limit, room),
    )
    1 => tables.show_number(load, style)
    2 => tables.show_number(site.limit, style)
    else => tables.show_number(spare, style)
  }
}

// The name gives way to the reason, but only as far as the cap.
fn down_site_cell(site: Site, failure: Failure, column: Size, width: Size, whole_name: Size) {
  if column > 0 { return ui.label("") }
  reason = widgets.failure_text(failure)
  name_width = min(whole_name, max(width - 1 - reason.size, look.site_name_cap))
  name_and_state(site.name, look.failed, name_width, width, room => {
    [Run { text: fit.whole_words(reason, room), style: look.muted }]
  })
}

// The name gets its width, or else the whole cell. `state` is given the room that's left, if any.
fn name_and_state(
  name: Str,
  style: Style,
  name_width: Size,
  width: Size,
  state: fn(Size) -> List<Run>,
) {
  ui.row(gap: 1, () => {
    ui.label(name, style: style, width: :fixed(min(name_width, width)))
    room = width - name_width - 1
    if room > 0 {
      ui.styled_text(state(room), wraps: false, width: :fixed(room))
    }
  })
}

fn regions_columns(network: Network, site_name_width: Size) -> List<Column> {
  destination_width = max(site_name_width, destination(network, none).size)
  [
    tables.region_column(min(look.region_name_width(network), widest_region_name)),
    Column { title: "Goes to", width: destination_width, holds: :vital_text, fills: true },
  ]
}

// Shows where each region's queries go. If this round has moved them and there's room, it also
// shows where they went before.
fn regions_table(app: App, at: Size, area: Area) -> Size {
  rounds = app.selected_outage().rounds
  regions = app.network().regions
  columns = regions_columns(app.network(), look.capped_site_name_width(app.network()))
  tables.show_table("Regions", area, columns, regions.size, app.region, (row, column, width) => {
    region = regions[row]
    now = serving_site(region.lane, rounds[at].is_up)
    before = if at == 0 {
      region.lane.first()
    } else {
      serving_site(region.lane, rounds[at - 1].is_up)
    }

    style = if now is none { look.bad } else if now != before { look.warning } else { look.plain }
    goes_to = destination(app.network(), now)
    move = destination(app.network(), before) + link_arrow + goes_to
    shows_move = now != before and tui.display_width(move) <= width
    match column {
      0 => ui.label(region.name, style: style)
      else => ui.label(if shows_move { move } else { goes_to }, style: style)
    }
  })
}

fn destination(network: Network, site: SiteId?) -> Text {
  if site is some(id) { network.sites[id].name } else { "stranded" }
}
