// The title of a panel that's about a recipe.
import extra/tui
import ./kinds { Kind }

// A panel's corners, and a space on each side of its title.
const frame_width = 4

// A name that's too long for the panel is cut, so that the kind isn't.
pub fn with_kind(name: Str, kind: Kind?, panel_width: Size) -> Text {
  if kind is none { return name }

  suffix = kinds.suffix(kind)
  tui.truncate(name, max(panel_width - frame_width - tui.display_width(suffix), 1)) + suffix
}
