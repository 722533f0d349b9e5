// What the screen shows, and what each key does.
import extra/term_ui as ui
import ./app { App, Page }
import ./chart
import ./clock
import ./help
import ./layout { Layout }
import ./lists { Listing }
import ./readout
import ./season { Season }
import ./strips
import ./styles
import ./window { Window }

// This runs again after every key, so the state changes only inside a key's handler.
pub fn show(edit app: App, season: Season) {
  ui.intercept_keys(_ => {
    app.notice.clear()
    false
  })

  match app.page {
    :chart => ui.with_size((_, rows) => chart_page(edit app, season, Layout.new(rows)))
    :list(listing) => list_page(edit app, season, listing)
    :help => help.show()
  }

  if app.notice.is_empty() {
    ui.label(key_hints(app.page), style: styles.faint)
  } else {
    ui.label(app.notice, style: styles.waiting)
  }

  if ui.is_pressed(:escape) { app.page = :chart }
  if is_typed("?") { app.page = :help }
  if is_typed("s") { app.open_list(season, :shortages) }
  if is_typed("o") { app.open_list(season, :orders) }
  if is_typed("f") { app.open_list(season, :flags) }
  if is_typed("d") { app.open_list(season, :days) }
  if is_typed("q") { ui.quit() }
}

table key_hints(page: Page) -> Str {
  :chart   => "? help  ←→ move  ↑↓ zoom  n p shortage  b trace  Tab swap  s o f d lists  q quit"
  :list(_) => "↑↓ choose  Enter show on the chart  Esc back  q quit"
  :help    => "Esc back  q quit"
}

fn chart_page(edit app: App, season: Season, parts: Layout) {
  shortage = app.shortage_at_cursor(season)
  traced = shortage.map(index => season.shortages[index])
  ui.row(height: :fixed(layout.title_rows), gap: 1, () => {
    ui.label("Ice Made and Taken  {period_text(app.window)}", style: styles.strong, width: :fill)
    flag_badge(season)
  })

  ui.styled_text(chart.legend(season, app.pair), wraps: false)
  ui.canvas((edit frame) => chart.draw(edit frame, season, app.window, app.pair, traced))
  if parts.has_strips {
    ui.canvas(
      height: :fixed(layout.strip_rows),
      (edit frame) => strips.draw(edit frame, season.history.books, app.window),
    )
  }

  flag = app.flag_at_cursor(season)
  readout.show(season, app.window.cursor, flag, shortage, parts)

  movement_keys(edit app, season)
  if ui.is_pressed(:tab) or is_typed("c") { app.pair = app.pair.other() }
}

// This stays on the screen wherever the cursor is, since a mistake in a log affects all that
// follows.
fn flag_badge(season: Season) {
  count = season.flags.size.with_noun("flag", "flags")
  if season.has_negative_stock() {
    text = if season.flags.size > 1 {
      "Negative stock, {count}: f"
    } else {
      "Negative stock: press f"
    }

    ui.label(" {text} ", style: styles.impossible)
  } else if not season.flags.is_empty() {
    ui.label("{count}: press f", style: styles.flag)
  }
}

fn list_page(edit app: App, season: Season, listing: Listing) {
  row = lists.show(listing, season, app.row)
  app.row = row
  if ui.is_pressed(:enter) { app.go_to_listed(season, listing) }
}

fn period_text(shown: Window) -> Text {
  last = shown.end() - 1
  year = clock.date_of(last).year
  if clock.start_of_day(shown.start) == clock.start_of_day(last) {
    "{clock.day_text(last)} {year}, {clock.time_text(shown.start)}–{clock.time_text(last)}"
  } else if clock.date_of(shown.start).year == year {
    "{clock.date_text(shown.start)} – {clock.date_text(last)} {year}"
  } else {
    "{clock.date_text(shown.start)} {clock.date_of(shown.start).year} – {clock.date_text(last)} {year}"
  }
}

// Whether any of these characters was typed.
fn is_typed(keys: Str) -> Bool { keys.char_list().any(key => ui.is_pressed(:char(key))) }

fn movement_keys(edit app: App, season: Season) {
  if ui.is_pressed(:left) or is_typed("h") { app.window.nudge(:back) }
  if ui.is_pressed(:right) or is_typed("l") { app.window.nudge(:forward) }
  if ui.is_pressed(:page_up) or is_typed("[") { app.window.scroll(:back) }
  if ui.is_pressed(:page_down) or is_typed("]") { app.window.scroll(:forward) }
  if ui.is_pressed(:home) or is_typed("g") { app.window.jump_to(app.window.first) }
  if ui.is_pressed(:end) or is_typed("G") { app.window.jump_to(app.window.last) }
  if is_typed(",") { app.go_to_row(season, :back) }
  if is_typed(".") { app.go_to_row(season, :forward) }
  if is_typed("p") { app.go_to_shortage(season, :back) }
  if is_typed("n") { app.go_to_shortage(season, :forward) }
  if is_typed("b") { app.trace_back(season) }

  if ui.is_pressed(:up) or is_typed("+=k") { app.window.zoom_in() }
  if ui.is_pressed(:down) or is_typed("-j") { app.window.zoom_out() }
  if is_typed("1") { app.window.zoom_to(app.window.whole_span()) }
  if is_typed("2") { app.window.zoom_to(window.month) }
  if is_typed("3") { app.window.zoom_to(clock.week) }
  if is_typed("4") { app.window.zoom_to(clock.day) }
  if is_typed("5") { app.window.show_morning() }
}
