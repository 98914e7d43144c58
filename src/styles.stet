// How things look. No meaning rests on a color alone.
import extra/term_ui as ui
import extra/tui { Style }
import ./money { Amount }

pub const plain = Style {}
pub const bold = Style { bold: true }
pub const dim = Style { dim: true }
pub const good = Style { color: :green }
pub const warning = Style { color: :yellow }
pub const bad = Style { color: :red }

// Lists highlight only a name, since a bar in reverse video would look full when it's empty.
pub const theme = ui.Theme { selection: plain, inactive_selection: plain }

pub fn highlight(is_selected: Bool) -> Style { Style { reverse: is_selected } }

pub fn paid(received: Amount, owed: Amount) -> Style {
  if received == owed { good } else if received > 0 { warning } else { bad }
}
