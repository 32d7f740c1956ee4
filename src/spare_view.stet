// The panel that shows what each site has spare, once an outage has settled.
import extra/term_ui as ui
import extra/tui { Run }
import ./fit
import ./look
import ./network { SiteId }
import ./survey { Survey }
import ./widgets

const gauge_width = 6
const gap = 2

// The sites are laid out in as many columns as the screen has room for. If there isn't room for
// one, the gauges give way, and then the names.
pub fn show(survey: Survey, outage: Size, screen_columns: Size, max_rows: Size) {
  sites = survey.network.sites
  room = max(screen_columns - 2, 0)
  widest_name = look.capped_site_name_width(survey.network)
  number_width = sites.map(site => site.limit.with_commas().size).max() else 0
  widest_state =
    max(gauge_width + 1 + number_width, widgets.failure_text(:withdrawn(sites.size)).size)
  name_width = min(widest_name, max(room - 1 - number_width, 0))
  cell_width = min(name_width + 1 + widest_state, room)
  state_width = max(cell_width - name_width - 1, 0)
  per_row = (room + gap) / (cell_width + gap)

  title = "Spare capacity: {survey.chain_text(survey.outages[outage])}"
  ui.panel(title, height: :at_most(max_rows), () => {
    for first in 0..sites.size by per_row {
      ui.row(gap: gap, () => {
        for site in first..min(first + per_row, sites.size) {
          name = Run { text: fit.to_width(sites[site].name, name_width) + " " }
          runs = [name] + site_state(survey, outage, site, state_width, number_width)
          ui.styled_text(runs, wraps: false, width: :fixed(cell_width))
        }
      })
    }
  })
}

fn site_state(
  survey: Survey,
  outage: Size,
  site: SiteId,
  width: Size,
  number_width: Size,
) -> List<Run> {
  shown = survey.outages[outage]
  if shown.failure_of(site) is some(failure) {
    return [Run { text: fit.whole_words(widgets.failure_text(failure), width), style: look.bad }]
  }

  if number_width > width { return [] }
  load = shown.settled().loads[site]
  limit = survey.network.sites[site].limit
  gauge_room = (width - 1 - number_width).clamp(0, gauge_width)
  spare = survey.site_spare(outage, shown.last_round(), site).with_commas()
  widgets.gauge(load, limit, gauge_room) + [Run { text: spare.pad_start(width - gauge_room) }]
}
