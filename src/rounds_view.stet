// The screen that steps through one outage, round by round.
import extra/term_ui as ui
import extra/tui { Run, Style }
import ./app { App }
import ./layout { Area, Column }
import ./look
import ./network { Network, SiteId }
import ./routing { Traffic, serving_site }
import ./survey { link_arrow }

// The dialog takes this many columns for its border and padding.
const margin = 4

pub fn show(edit app: App, at: Size, screen_columns: Size) {
  width: Size = max(screen_columns - margin, 0)
  title = look.whole_words("Round {at + 1} of {app.selected_outage().rounds.size}", width)
  ui.dialog("rounds", title, width: :fill, height: :fill, () => {
    chain = chain_runs(app.survey.links(app.selected_outage()), at)
    ui.column(height: :at_most(3), () => ui.styled_text(copy chain))
    ui.with_size((_, height) => {
      split = Area { width, height }.side_by_side(width * 3 / 5)
      look.show_split(split, () => {
        app.select_site(sites_table(app, at, split.first))
        app.select_region(regions_table(app, at, split.second))
      })
    })

    show_totals(app.network(), app.selected_outage().rounds[at], width)

    look.show_keys([("←→", "round"), ("↑↓", "scroll"), ("tab", "panel"), ("esc", "back")])
    if ui.is_pressed(:left) { app.step_round(:earlier) }
    if ui.is_pressed(:right) { app.step_round(:later) }
    if ui.is_pressed(:escape) or ui.is_pressed(:enter) or ui.is_pressed(:char('q')) {
      app.close_rounds()
    }
  })
}

fn show_totals(network: Network, round: Traffic, width: Size) {
  served = round.served().with_commas()
  demand = network.regions.sum(region => region.demand).with_commas()

  // The line wraps between words, unless one is too wide for a row. The demand is the widest
  // figure.
  if demand.size > width { return }
  ui.text("{served} served + {round.stranded.with_commas()} stranded = {demand} demand")
}

// The links that are down in this round are bold, and the one that's about to withdraw is marked.
fn chain_runs(links: [Text], at: Size) -> List<Run> {
  var runs = List<Run>()
  for index, link in links {
    if index > 0 { runs.push(Run { text: link_arrow, style: look.muted }) }
    style = if index <= at {
      Style { bold: true }
    } else if index == at + 1 {
      Style { ..look.bad, reverse: true }
    } else {
      look.muted
    }

    runs.push(Run { text: link, style })
  }

  runs
}

fn sites_table(app: App, at: Size, area: Area) -> SiteId {
  round = app.selected_outage().rounds[at]
  sites = app.network().sites
  spare = List.filled_by(sites.size, id => sites[id].limit - round.loads[id])
  columns = [
    look.name_column("Site", sites.map(site => copy site.name)),
    Column { title: "", width: 1, holds: :text, fills: true },
    look.number_column("Load", round.loads.map(load => Int(load))),
    look.number_column("Limit", sites.map(site => Int(site.limit))),
    look.number_column("Spare", spare),
  ]

  look.show_table("Sites", area, columns, sites.size, app.site, (id, column, width) => {
    site = sites[id]
    if not round.is_up[id] and app.selected_outage().failure_of(id) is some(failure) {
      match column {
        0 => ui.label(site.name, style: look.failed)
        1 => ui.label(look.whole_words(look.failure_text(failure), width), style: look.muted)
        else => ui.label("")
      }

      return
    }

    style = if spare[id] < 0 { look.bad } else { look.plain }
    match column {
      0 => ui.label(site.name, style: style)
      1 => ui.styled_text(look.gauge(round.loads[id], site.limit, width), wraps: false)
      2 => look.show_number(round.loads[id], style)
      3 => look.show_number(site.limit, style)
      else => look.show_number(spare[id], style)
    }
  })
}

// Shows where each region's queries go, and where they went before if this round has moved them.
fn regions_table(app: App, at: Size, area: Area) -> Size {
  rounds = app.selected_outage().rounds
  regions = app.network().regions
  columns = [
    look.name_column("Region", regions.map(region => copy region.name)),
    Column { title: "Goes to", width: 1, holds: :text, fills: true },
  ]

  look.show_table("Regions", area, columns, regions.size, app.region, (row, column, _) => {
    region = regions[row]
    now = serving_site(region.lane, rounds[at].is_up)
    before = if at == 0 {
      region.lane.first()
    } else {
      serving_site(region.lane, rounds[at - 1].is_up)
    }

    style = if now is none { look.bad } else if now != before { look.warning } else { look.plain }
    origin = if now == before { "" } else { destination(app.network(), before) + link_arrow }
    match column {
      0 => ui.label(region.name, style: style)
      else => ui.label(origin + destination(app.network(), now), style: style)
    }
  })
}

fn destination(network: Network, site: SiteId?) -> Text {
  if site is some(id) { network.sites[id].name } else { "stranded" }
}
