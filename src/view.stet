// What the screen shows, and what each key does.
import extra/term_ui as ui
import ./app { App }

const lane_columns = [
  ui.TableColumn { title: "Region", width: :fixed(10) },
  ui.TableColumn { title: "Demand", width: :fixed(8), align: :right },
  ui.TableColumn { title: "Lane" },
]

// This runs again after every key, so it changes the state only inside a handler.
pub fn show(edit app: App) {
  ui.panel("Lanes", () => {
    regions = app.network.regions
    selected = ui.table_list("lanes", lane_columns, regions.size, app.region, (row, column) => {
      region = regions[row]
      match column {
        0 => ui.label(region.name)
        1 => ui.label(region.demand.with_commas(), align: :right)
        else => ui.label(app.network.site_names(region.lane).join(" "))
      }
    })

    app.select_region(selected)
  })

  if ui.is_pressed(:char('q'), help: "quit") { ui.quit() }
  ui.key_help()
}
