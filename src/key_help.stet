// The keys that work now, each with a word for what it does. `ui.key_help` would find them by
// itself, but it can break a line between a key and its word. So list a new key here.
import extra/term_ui as ui
import extra/tui { Run }
import ./app { App }
import ./styles

const gap = "  "

pub fn show(app: App) {
  ui.with_size(height: :fit, (columns, _) => {
    var line = List<Run>()
    for (key, word) in keys(app) {
      pair = [Run { text: "{key} " }, Run { text: word, style: styles.dim }]
      if not line.is_empty() {
        if tui.row_width(line) + gap.size + tui.row_width(pair) > columns {
          ui.styled_text(replace(edit line, []), wraps: false)
        } else {
          line.push(Run { text: gap })
        }
      }

      line.extend(pair)
    }

    ui.styled_text(line, wraps: false)
  })
}

fn keys(app: App) -> List<(Text, Text)> {
  if app.prompt is not none { return [] }

  var listed = List<(Text, Text)>()
  if app.range is not none {
    listed.append([("left", "lower"), ("right", "higher"), ("r", "range"), ("c", "ladder")])
  } else {
    if ui.has_focus("agreements") { listed.append([("e", "limit"), ("d", "withdraw")]) }
    if ui.has_focus("ladder") {
      if app.selected_row() is :cost(_) {
        listed.append([("e", "edit"), ("d", "delete")])
      } else if not app.closing.liens.is_empty() {
        listed.append([("l", "lift"), ("e", "edit"), ("d", "delete")])
      }
    }

    listed.append([("a", "add"), ("o", "cost"), ("c", "compare")])
  }

  listed.append([("p", "price"), ("t", "date"), ("n", "sellers")])
  listed.append([("s", "save list"), ("u", "undo"), ("q", "quit")])
  listed
}
