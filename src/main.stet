// Reads a wall from the command line, and prints or saves its elevation.
import cli
import io
import system
import ./bond { Bond }
import ./elevation
import ./lintels { LintelSize }
import ./listing
import ./plan { Plan }
import ./wall { Borders, Depth, Length, Opening, OpeningKind, Position, Wall, max_area, max_length }

// Lays a brick wall with a lattice of dark diamonds, and draws it as SVG. Lengths and heights are
// in quarter bricks from the bottom left corner. A brick is 4 long, 2 wide and 1 high.
data Options {
  width: Length,              // the wall's length
  height: Length,             // the wall's height, which is its number of rows
  doors: List<Door>,          // an opening on the ground
  windows: List<Window>,      // an opening at any height
  bond: Bond = bond.flemish,  // long (L) and short (S) faces, with / between rows
  diamond: Side = 7,          // dark headers along each side of a diamond
  plinth: Depth = 0,          // rows at the bottom with no dark headers
  top: Depth = 0,             // rows at the top with no dark headers
  margin: Depth = 0,          // units with no dark headers by each end, opening and lintel
  lintel: LintelSize?,        // a lintel on each opening: BEARING past each side, and ROWS high
  bands: List<Row>,           // a row of dark headers, from 1 at the bottom, kept out of borders
  rows: Bool,                 // list each row's bricks as text, in place of the SVG
  out: cli.File?,             // where to save the SVG or the list, if not to standard output
}

Options is cli.Cli {
  doors as "--door LEFT,WIDTH,HEIGHT",
  windows as "--window LEFT,BOTTOM,WIDTH,HEIGHT",
  bond as "--bond FACES",
  lintel as "--lintel BEARING,ROWS",
  bands as "--band ROW",
  out as "-o --out FILE"
}

type Side = Int where 3 <= it <= max_length, "has to be from 3 to 1,000,000,000"
type Row = Int where 1 <= it <= max_length, "has to be from 1 to the wall's height"

type Door { opening: Opening }
type Window { opening: Opening }

Door is Shown {
  fn text(self) -> Text { "{@opening.left},{@opening.width},{@opening.height}" }
}

Door is FromText {
  misfit = "has to be LEFT,WIDTH,HEIGHT in whole units, with a size of at least 1 by 1"

  fn read(text: Str) -> Door? {
    [left, width, height] = text.split(',').list() else return none
    Door { opening: try read_opening(:door, left, "0", width, height) }
  }
}

Window is Shown {
  fn text(self) -> Text {
    "{@opening.left},{@opening.bottom},{@opening.width},{@opening.height}"
  }
}

Window is FromText {
  misfit = "has to be LEFT,BOTTOM,WIDTH,HEIGHT in whole units, with a size of at least 1 by 1"

  fn read(text: Str) -> Window? {
    [left, bottom, width, height] = text.split(',').list() else return none
    Window { opening: try read_opening(:window, left, bottom, width, height) }
  }
}

fn read_opening(kind: OpeningKind, left: Str, bottom: Str, width: Str, height: Str) -> Opening? {
  Opening {
    kind,
    left: try Position.of(try left.to_int()),
    bottom: try Position.of(try bottom.to_int()),
    width: try Length.of(try width.to_int()),
    height: try Length.of(try height.to_int()),
  }
}

fn report_error(exit_code: u8, message: Str) -> u8 {
  io.report(exit_code, "diamonds: {system.unquoted_line(message)}")
}

fn main() -> u8 {
  options = cli.read<Options>("diamonds", reject_repeats: true) catch e { return cli.report(e) }
  openings = options.doors.map(door => door.opening) + options.windows.map(window => window.opening)
  borders = Borders { plinth: options.plinth, top: options.top, margin: options.margin }
  garden_wall = Wall(options.width, options.height, openings, borders, options.lintel) catch e {
    return report_error(2, match e {
      :too_large => "the wall is too large: its width times its height may be at most {max_area.with_commas()}. Sizes are in quarter bricks and rows"
      :outside(opening) => "{opening.text()} goes past the edge of the wall"
      :overlap(first, second) => "{first.text()} overlaps {second.text()}"
      :no_row_between_borders => "the plinth and the top border leave no row between them"
      :lintel_outside(opening) => "the lintel of {opening.text()} goes past the edge of the wall"
      :lintel_in_opening(opening, other) => "the lintel of {opening.text()} overlaps {other.text()}"
      :lintels_overlap(opening, other) => "the lintel of {opening.text()} overlaps that of {other.text()}, which starts in another row"
    })
  }

  if options.bands.first_where(row => row > options.height) is some(row) {
    return report_error(2, "--band {row} is above the wall's top row, which is {options.height}")
  }

  bands = Set.of(options.bands.map(row => row - 1))
  laid = Plan(garden_wall, options.bond, options.diamond - 1, bands)
  (name, output) = if options.rows {
    ("list", listing.write(laid))
  } else {
    ("picture", elevation.draw(laid))
  }

  io.save_or_print(options.out?.path(), add => add(output)) catch e {
    return report_error(1, "couldn't write the {name}: {e}")
  }

  if laid.complete_diamonds == 0 {
    io.print_error(
      "diamonds: no shift leaves a diamond complete. One is {2 * options.diamond} wide and {2 * options.diamond - 1} high"
    )
  }

  for y in laid.empty_bands() {
    io.print_error("diamonds: --band {y + 1} has no room for a dark header")
  }

  0
}
