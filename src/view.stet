// What the screen shows, and what each key does.
import extra/term_ui as ui
import ./amount
import ./network { Network }

pub fn show(net: Network) {
  ui.panel("Stops", () => ui.scroll_list("stops", net.stops.size, item: at => {
    stop = net.stops[at]
    ui.label("{stop.id}  {stop.title()}  {amount.area_text(stop.area)} km²")
  }))

  if ui.is_pressed(:char('q'), mods: :ctrl, help: "quit") { ui.quit() }
  ui.key_help()
}
