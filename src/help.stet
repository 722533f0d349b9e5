// The page that says how to read the chart, and what the keys do.
import extra/term_ui as ui
import ./styles

const keys = [
  ("← →", "move the cursor", ", .", "previous, next row of the logs"),
  ("↑ ↓", "zoom in, out", "p n", "previous, next shortage"),
  ("PgUp PgDn", "scroll half a screen", "b", "back to when the stock began falling"),
  ("Home End", "start, end of the logs", "Tab", "swap the ice's and the boats' curves"),
  ("1 2 3 4", "season, month, week, day", "s o f", "list shortages, orders, flags"),
  ("5", "that day's morning", "d", "list the days, and what each cost"),
  ("q", "quit", "", ""),
]

const reading = [
  "Ice: the upper curve counts blocks made, and the lower one blocks taken, whether collected or discarded. The gap upward is the stock, and the gap across is the age of the oldest ice.",
  "Boats: the upper curve counts blocks requested, and the lower one blocks collected or canceled. The gap upward is the ice owed, and the gap across is the first crew's wait.",
  "Below the chart, the bars are the lowest stock in each column. ▲ marks a crew that's short of ice, · one that's waiting with its ice there, and ! a negative stock, which means a mistake in the logs.",
]

pub fn show() {
  ui.scroll("help", () => ui.column(gap: 1, padding: (1, 0), () => {
    ui.label("Ice Made and Taken", style: styles.strong)
    ui.column(() => {
      for (left_key, left_action, right_key, right_action) in keys {
        ui.row(() => {
          ui.label(left_key, style: styles.ice, width: :fixed(10))
          ui.label(left_action, width: :fixed(25))
          ui.label(right_key, style: styles.ice, width: :fixed(6))
          ui.label(right_action)
        })
      }
    })

    for paragraph in reading { ui.text(paragraph) }
  }))
}
