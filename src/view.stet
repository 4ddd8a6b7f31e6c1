// What the screen shows, and what each key does.
import extra/term_ui as ui
import ./amount
import ./reaches { Reaches }

pub fn show(loaded: Reaches) {
  ui.panel("Reaches", () => ui.scroll_list("reaches", loaded.all.size, item: at => {
    reach = loaded.all[at]
    ui.label("{reach.id}  {reach.river}  {amount.area_text(reach.area)} km²")
  }))

  if ui.is_pressed(:char('q'), mods: :ctrl, help: "quit") { ui.quit() }
  ui.key_help()
}
