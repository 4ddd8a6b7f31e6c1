// A row with a dim name, and beside it whatever it names.
import extra/term_ui as ui
import extra/tui { Style }

pub fn show(name: Str, name_width: Size, contents: fn()) {
  ui.row(height: :fit, () => {
    ui.label(name, style: Style { dim: true }, width: :fixed(name_width))
    contents()
  })
}
