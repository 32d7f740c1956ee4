// The main screen, and what each key does. These functions run again after every key, so they
// change the state only inside a handler.
import extra/term_ui as ui
import extra/tui { Run, Style }
import ./app { App }
import ./look
import ./network { Region }
import ./routing { serving_site }
import ./spare_view

pub fn show(edit app: App) {
  headline(app)
  ui.with_size((columns, rows) => {
    ui.row(() => {
      lanes_panel(edit app)
      outages_panel(edit app)
    })

    spare_view.show(app.survey.value, app.selected_outage(), columns, max_rows: rows / 2)
  })

  if ui.is_pressed(:char('q'), help: "quit") { ui.quit() }
  ui.key_help()
}

fn headline(app: App) {
  style = if app.survey.is_safe() { look.good } else { look.warning }
  ui.label(" {app.survey.verdict()}", style: Style { ..style, bold: true })
}

fn lanes_panel(edit app: App) {
  ui.panel("Lanes", width: :fill, () => {
    regions = app.network().regions
    columns = [
      look.name_column("Region", regions.map(region => copy region.name)),
      look.number_column("Demand", regions.map(region => Int(region.demand))),
      ui.TableColumn { title: " Lane" },
    ]
    selected = ui.table_list("lanes", columns, regions.size, app.region, (row, column) => {
      region = regions[row]
      match column {
        0 => ui.label(region.name)
        1 => look.show_number(region.demand)
        else => ui.styled_text(lane_runs(app, region), wraps: false)
      }
    })

    app.select_region(selected)
  })
}

// Shows a lane as the selected outage leaves it: which sites have failed, and which one serves it.
fn lane_runs(app: App, region: Region) -> List<Run> {
  is_up = app.selected_outage().settled().is_up
  serving = serving_site(region.lane, is_up)
  var runs = List<Run>()
  for site in region.lane {
    style = if not is_up[site] {
      look.failed
    } else if serving == site {
      Style { ..look.good, bold: true }
    } else {
      look.plain
    }

    runs.push(Run { text: " " })
    runs.push(Run { text: app.network().sites[site].name, style })
  }

  runs
}

fn outages_panel(edit app: App) {
  ui.panel("Outages", width: :fill, () => {
    outages = app.survey.outages
    spare = outages.map(outage => outage.spare(app.network().sites))
    stranded = outages.map(outage => Int(outage.settled().stranded))
    columns = [
      ui.TableColumn { title: "Chain of failure" },
      look.number_column("Stranded", stranded),
      look.number_column("Spare", spare),
    ]
    selected = ui.table_list("outages", columns, outages.size, app.outage, (row, column) => {
      outage = outages[row]
      style = if stranded[row] > 0 {
        look.bad
      } else if outage.toppled_count() > 0 {
        look.warning
      } else {
        look.plain
      }

      match column {
        0 => ui.label(app.survey.chain_text(outage), style: style)
        1 => look.show_number(stranded[row], style)
        else => look.show_number(spare[row], style)
      }
    })

    app.select_outage(selected)
  })
}
