// The notice's title, its keys, and whether it fits.
import extra/tui
import ./main { loaded, name_mark, run_and_quit, set_1040_area, set_c2_area, use_rows, use_sample }
import ./notices {
  closing_words, mark_words, notice_on, paragraphs_on, small_gauge_words, small_reach_words,
  tie_words,
}
import ./playing { escape, page_up, screen_of, up }

with main

test "a notice about both areas and marks says so, and has a blank line after each doubt" {
  use_sample()
  set_1040_area("150")
  name_mark("Ice")
  screen = screen_of(loaded(), [])
  expect screen.contains(" Check the areas and the marks ─")
  expect paragraphs_on(screen) == [
    small_gauge_words(1, "1040, 150.0", "180.0").trim(),
    mark_words(1, "Ice").trim(),
    closing_words,
  ]
}

test "Enter or Esc closes the notice, and leaves the screen that opens without one" {
  use_sample()
  next = each("", up, "\t\r", "[")
  usual = screen_of(loaded(), [next])
  set_c2_area("20")
  expect screen_of(loaded(), [each("\r", escape), next]) == usual
}

test "no other key closes the notice, or does anything behind it" {
  use_sample()
  usual = screen_of(loaded(), [])
  set_c2_area("20")
  click = "\x1b[<0;10;22M\x1b[<0;10;22m"
  keys = each("m", "/", "?", "=", "[", "*", " ", "\t", up, page_up, "\x1b[200~a\x1b[201~", click)
  expect screen_of(loaded(), [keys]) == screen_of(loaded(), [])
  expect screen_of(loaded(), [keys, "\r"]) == usual
}

test "Ctrl-Q quits from the notice" {
  run_as_written()
  use_sample()
  set_c2_area("20")
  expect run_and_quit() == 0 and Stdout.out.contains("Inflow")
}

test "the notice can be read whole, with ids and marks of 40 columns and the longest areas" {
  (doubt_count, part) = (each(2, 3, 4), each("x", "川", "a- "))
  stem = part.repeat(39 / tui.display_width(part))
  (low, high, side, one, two) = ("{stem}1", "{stem}2", "{stem}3", "{stem}4", "{stem}5")
  (small, mark) = ("{stem}6", "{stem}7")
  (area, larger) = ("9000000000000.000001", "9000000000000.000002")
  more_gauges = if doubt_count >= 3 { "{small},,{low},\nlarge,,{high}," } else { "" }
  use_rows(
    "{low},,,{area}\n{high},,{low},{larger}\n{side},,,1",
    "{one},,{side},\n{two},,{side},\n{more_gauges}",
    one,
  )
  if doubt_count == 4 { name_mark(mark) }

  (area_shown, larger_shown) = ("9,000,000,000,000.000001", "9,000,000,000,000.000002")
  all: List<Text> = [
    small_reach_words(1, "{low}, {area_shown}", "{high}, {larger_shown}"),
    tie_words(1, side, one, two),
    small_gauge_words(1, "{small}, {area_shown}", larger_shown),
    mark_words(1, mark),
  ]
  screen = screen_of(loaded(), [])
  expect [low, high, side, one, two, small, mark][..3 + doubt_count].all(id => screen.contains(id))
  expect notice_on(screen) == all[..doubt_count].join("") + closing_words

  // A blank line follows each doubt, unless there are all four.
  if doubt_count < 4 {
    expect paragraphs_on(screen)
      == all[..doubt_count].map(words => "{words.trim()}") + [closing_words]
    expect screen.contains(" Check the areas ─")
  }
}

test "the notice can be drawn and closed on a screen of any size" (columns: u8, rows: u8) {
  run_as_written()
  use_sample()
  size = (Int(columns), Int(rows))
  usual = screen_of(loaded(), [], size)
  set_c2_area("20")
  expect screen_of(loaded(), ["\r"], size) == usual
}
