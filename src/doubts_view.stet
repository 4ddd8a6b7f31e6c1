// The notice that the program opens with, if the files' areas are in doubt.
import extra/term_ui as ui
import extra/tui { Style }
import ./amount
import ./app { App }
import ./doubts { SmallReaches, TiedGauges }

const name_width = 8

pub fn show(edit state: App) {
  ui.dialog("doubts", "Check the areas", width: :fixed(76), gap: 1, () => {
    if state.doubts?.small is some(small) { ui.column(() => small_reaches(small)) }
    if state.doubts?.tied is some(tied) { ui.column(() => tied_gauges(tied)) }
    ui.label("Enter or Esc closes this", style: Style { dim: true })

    if ui.is_pressed(:enter) or ui.is_pressed(:escape) { state.doubts = none }
  })
}

fn small_reaches(small: SmallReaches) {
  them = if small.count == 1 { "it" } else { "them" }
  ui.text(
    "{small.count.with_noun("reach is", "reaches are")} smaller than a reach that flows into {them}."
  )
  (area, larger) = amount.distinct_area_texts(small.first.area, small.inflow.area)
  named("First", "{small.first.id}, {area} km²")
  named("Inflow", "{small.inflow.id}, {larger} km²")
  ui.text("An area must be all the land above the reach's lower end.")
}

fn tied_gauges(tied: TiedGauges) {
  ui.text(
    "{tied.count.with_noun("reach has", "reaches have")} gauges with the same area, or with none, "
      + "so the file's order decides which is upstream."
  )
  named("Reach", tied.reach.id)
  named("Gauges", tied.earlier.id)
  named("and", tied.later.id)
  ui.text("Giving each its own area_km2 in the gauges' file settles it.")
}

// Each id begins a row, so that wrapping doesn't split it.
fn named(name: Str, text: Str) {
  ui.row(height: :fit, () => {
    ui.label(name, style: Style { dim: true }, width: :fixed(name_width))
    ui.text(text, width: :fill)
  })
}
