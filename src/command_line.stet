// The commands and their options. The comments on them here are what `--help` prints.
import cli
import ./geometry { Turns }
import ./overlap { Allowance }
import ./plan { Name }
import ./source

// Builds and merges venue floor plans, and counts their furniture for the setup crew.
pub type Command =
  | build(text: cli.File, Output)  // make a plan from its description in text
  | merge(plan: cli.File, other: cli.File, Import)  // add an arrangement from another plan
  | explode(plan: cli.File, number: Int, Output)  // break a placement into its parts
  | swap(plan: cli.File, old: Text, new: Text, Output)  // place NEW wherever OLD is placed
  | purge(plan: cli.File, Output)  // remove unused symbols and layers
  | layers(plan: cli.File, LayerChanges)  // add, hide or show layers
  | count(plan: cli.File)  // print a plan's furniture count
  | show(plan: cli.File)  // print a plan as text, with the numbers of its placements
  | draw(plan: cli.File, Draw)  // draw a plan for the crew, and list its pieces and overlaps

pub data Output {
  out: cli.File,  // where to save the new plan
}

pub data Import {
  out: cli.File,   // where to save the new plan
  symbol: Name?,   // place just this symbol, and not all that the other plan places
  mirror: Bool,    // mirror it left to right
  turn: Angle?,    // then turn it counterclockwise
  at: Position?,   // then shift it, in millimeters
  on: List<Name>,  // put it on this layer too
}

pub data LayerChanges {
  out: cli.File,     // where to save the new plan
  add: List<Name>,   // a layer to add, before any are hidden or shown
  hide: List<Name>,  // a layer to hide
  show: List<Name>,  // a layer to show
} where not hide.any(name => show.has(name)), "a layer can't be both hidden and shown"

pub data Draw {
  out: cli.File,         // where to save the drawing, as SVG
  allow: Allowance = 0,  // how many millimeters pieces may overlap without a warning
}

pub Command is cli.Cli { merge as "import" }
pub Draw is cli.Cli { out as "-o --out FILE", allow as "--allow MM" }
pub Output is cli.Cli { out as "-o --out FILE" }

pub LayerChanges is cli.Cli {
  out as "-o --out FILE", add as "--add LAYER", hide as "--hide LAYER", show as "--show LAYER"
}

pub Import is cli.Cli {
  out as "-o --out FILE"
  symbol as "--symbol NAME"
  turn as "--turn DEGREES"
  at as "--at X,Y"
  on as "--on LAYER"
}

pub data Angle { turns: Turns }

pub Angle is Shown, FromText {
  misfit = source.turn_rule
  fn text(self) -> Text { "{@turns * 90}" }
  fn read(text: Str) -> Angle? { Angle { turns: try source.parse_turns(text) } }
}

pub data Position { x: Int, y: Int }

pub Position is Shown, FromText {
  misfit = source.position_rule
  fn text(self) -> Text { "{@x},{@y}" }
  fn read(text: Str) -> Position? {
    source.parse_position(text).map(((x, y)) => Position { x, y })
  }
}
