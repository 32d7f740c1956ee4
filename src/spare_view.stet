// The panel that shows what each site has spare, once an outage has settled.
import extra/term_ui as ui
import extra/tui { Run }
import ./look
import ./network { SiteId }
import ./outage { Outage }
import ./survey { Survey }

const gauge_width = 6
const gap = 2

// The sites are laid out in as many columns as the screen has room for.
pub fn show(survey: Survey, outage: Outage, screen_columns: Size, max_rows: Size) {
  sites = survey.network.sites
  name_width = look.name_width(sites.map(site => copy site.name))
  number_width = sites.map(site => site.limit.with_commas().size).max() else 0
  state_width = max(gauge_width + 1 + number_width, look.failure_text(:withdrawn(sites.size)).size)
  cell_width = name_width + 1 + state_width
  per_row = max((screen_columns - 2 + gap) / (cell_width + gap), 1)

  ui.panel("Spare capacity: {survey.chain_text(outage)}", height: :at_most(max_rows), () => {
    for first in 0..sites.size by per_row {
      ui.row(gap: gap, () => {
        for site in first..min(first + per_row, sites.size) {
          name = Run { text: look.fitted(sites[site].name, name_width) + " " }
          runs = [name] + site_state(survey, outage, site, state_width)
          ui.styled_text(runs, wraps: false, width: :fixed(cell_width))
        }
      })
    }
  })
}

fn site_state(survey: Survey, outage: Outage, site: SiteId, width: Size) -> List<Run> {
  if outage.failure_of(site) is some(failure) {
    return [Run { text: look.failure_text(failure), style: look.bad }]
  }

  load = outage.settled().loads[site]
  limit = survey.network.sites[site].limit
  spare = (limit - load).with_commas().pad_start(width - gauge_width)
  look.gauge(load, limit, gauge_width) + [Run { text: spare }]
}
