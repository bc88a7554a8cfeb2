// The game's colors. Each style has its own background, so they read the same on a light terminal.
import extra/term_ui as ui
import extra/tui { Color, Run, Style }

pub const paper: Color = :numbered(233)

pub const plain = Style { color: :numbered(252), background: paper }
pub const strong = Style { ..plain, color: :numbered(231), bold: true }
pub const faint = Style { ..plain, color: :numbered(245) }
pub const gold = Style { ..plain, color: :numbered(220), bold: true }
pub const good = Style { ..plain, color: :numbered(114) }
pub const bad = Style { ..plain, color: :numbered(203), bold: true }
pub const warning = Style { ..plain, color: :numbered(214), bold: true }
pub const unknown = Style { ..plain, color: :numbered(249) }
pub const royal = Style { ..plain, color: :numbered(213), bold: true }
pub const rider = Style { ..plain, color: :numbered(87), bold: true }

pub const market_road = Style { ..plain, color: :numbered(222) }
pub const lane = Style { ..plain, color: :numbered(110) }

// Shows a row of keys, each with what it does.
pub fn key_line(keys: [(Str, Str)], gap: Str = "  ") {
  var runs = List<Run>()
  for (key, meaning) in keys {
    runs.push(Run { text: if runs.is_empty() { " " } else { gap }, style: faint })
    runs.push(Run { text: key, style: rider })
    runs.push(Run { text: " {meaning}", style: faint })
  }

  ui.styled_text(runs, wraps: false)
}
