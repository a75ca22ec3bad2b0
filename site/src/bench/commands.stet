// What the player can do during the survey, besides marking a square.
import widgets/shortcuts
import ../rules/hints { Hint }
import ../rules/survey { Mark }

pub table Pen | label: Str | mark: Mark {
  shade       | "Shade"    | :shaded
  clear       | "Clear"    | :clear
  flag        | "Flag"     | :either
}

// These change the marks, or else the pencil while the paper is down.
pub type Revision = undo | redo | wipe | flag_the_rest | flag_what_differs | follow(Hint)

pub type Command = pick(Pen) | trace_or_lift | revise(Revision)

pub const keys: List<shortcuts.Command<Command>> = [
  shortcuts.Command { id: :pick(:shade), label: "Pick up the Shade pen", keys: "1" },
  shortcuts.Command { id: :pick(:clear), label: "Pick up the Clear pen", keys: "2" },
  shortcuts.Command { id: :pick(:flag), label: "Pick up the Flag pen", keys: "3" },
  shortcuts.Command { id: :trace_or_lift, label: "Lay or lift the tracing paper", keys: "t" },
  shortcuts.Command { id: :revise(:undo), label: "Undo", keys: "mod+z" },
  shortcuts.Command { id: :revise(:redo), label: "Redo", keys: "mod+shift+z" },
]
