// The inks and pencils that the page is drawn with.
import ../rules/ant { Ant }
import ../rules/colony { Colony }

pub const paper = "#f8f2e2"
pub const ruling = "#dde0da"
pub const ink = "#2a2440"
pub const red_pen = "#c62832"
pub const serif = "Georgia, 'Times New Roman', serif"
pub const sans = "system-ui, sans-serif"

// Each trail has a pencil, whose color its ants wear too.
pub table Pencil | strong: Literal | line: Literal | dark: Literal {
  blue           | "#2563b8"       | "#7aa5dc"     | "#172c52"
  orange         | "#b9530b"       | "#e9a566"     | "#4d2408"
  green          | "#1c7a4d"       | "#78bb94"     | "#123524"
  violet         | "#8540b5"       | "#bf97da"     | "#361a4b"
  pink           | "#c22f6e"       | "#e996b6"     | "#4f152e"
}

// The pencils go to the trails in the order that their first ants march.
pub fn pencil_for(ant: Ant, colony: Colony) -> Pencil {
  first = colony.ants.find_where(other => other.trail == ant.trail) else 0
  earlier_trails = Set.of(colony.ants[..first].map(other => other.trail.squares))
  Pencil.all[earlier_trails.size % Pencil.all.size]
}
