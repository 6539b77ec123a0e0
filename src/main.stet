// Reads a wall from the command line, and prints or saves its picture or its list of rows.
import cli
import io
import system
import ./bond { Bond }
import ./elevation
import ./lattice { Side, radius_for }
import ./lintels { LintelSize }
import ./listing
import ./plan { Plan }
import ./wall { Borders, Depth, Length, Opening, OpeningKind, Position, RowNumber, Wall, y_of_row }
import ./warnings { warnings_for }

// Lays a brick wall with a lattice of dark diamonds, and draws it as SVG. Lengths and heights are
// in quarter bricks from the bottom left corner. A brick is 4 long, 2 wide and 1 high.
data Options {
  width: Length,              // the wall's length
  height: Length,             // the wall's height, which is its number of rows
  doors: List<Door>,          // an opening on the ground
  windows: List<Window>,      // an opening at any height
  bond: Bond = bond.flemish,  // long (L) and short (S) faces, with / between rows
  diamond: Side = 7,          // dark headers along each side of a diamond
  plinth: Depth = 0,          // rows at the bottom with no dark headers
  top: Depth = 0,             // rows at the top with no dark headers
  margin: Depth = 0,          // units with no dark headers by each end, opening and lintel
  lintel: LintelSize?,        // a lintel on each opening: BEARING past each side, and ROWS high
  bands: List<RowNumber>,     // a row of dark headers, from 1 at the bottom, kept out of borders
  rows: Bool,                 // list each row's bricks as text, in place of the SVG
  out: cli.File?,             // where to save the SVG or the list, if not to standard output
}

Options is cli.Cli {
  doors as "--door LEFT,WIDTH,HEIGHT",
  windows as "--window LEFT,BOTTOM,WIDTH,HEIGHT",
  bond as "--bond FACES",
  lintel as "--lintel BEARING,ROWS",
  bands as "--band ROW",
  out as "-o --out FILE"
}

type Door { opening: Opening }
type Window { opening: Opening }

Door is Shown {
  fn text(self) -> Text { "{@opening.left},{@opening.width},{@opening.height}" }
}

Door is FromText {
  misfit = "has to be LEFT,WIDTH,HEIGHT in whole units, with a size of at least 1 by 1"

  fn read(text: Str) -> Door? {
    [left, width, height] = text.split(',').list() else return none
    Door { opening: try read_opening(:door, left, "0", width, height) }
  }
}

Window is Shown {
  fn text(self) -> Text {
    "{@opening.left},{@opening.bottom},{@opening.width},{@opening.height}"
  }
}

Window is FromText {
  misfit = "has to be LEFT,BOTTOM,WIDTH,HEIGHT in whole units, with a size of at least 1 by 1"

  fn read(text: Str) -> Window? {
    [left, bottom, width, height] = text.split(',').list() else return none
    Window { opening: try read_opening(:window, left, bottom, width, height) }
  }
}

fn read_opening(kind: OpeningKind, left: Str, bottom: Str, width: Str, height: Str) -> Opening? {
  Opening {
    kind,
    left: try Position.of(try left.to_int()),
    bottom: try Position.of(try bottom.to_int()),
    width: try Length.of(try width.to_int()),
    height: try Length.of(try height.to_int()),
  }
}

fn wall_from(options: Options) -> Wall {
  openings = options.doors.map(door => door.opening) + options.windows.map(window => window.opening)
  borders = Borders { plinth: options.plinth, top: options.top, margin: options.margin }
  Wall(options.width, options.height, openings, borders, options.lintel)
}

type BandAboveWall { band: RowNumber, top_row: RowNumber }

BandAboveWall is Shown {
  fn text(self) -> Text {
    "--band {@band} is above the wall's top row, which is {@top_row}"
  }
}

fn bands_from(options: Options) -> Set<Int> {
  var bands = Set<Int>()
  for band in options.bands {
    if band > options.height { fail BandAboveWall { band, top_row: options.height } }
    bands.add(y_of_row(band))
  }

  bands
}

fn plan_from(options: Options) -> Plan {
  garden_wall = wall_from(options)  // A fault in the wall is refused before one in the bands.
  Plan(garden_wall, options.bond, radius_for(options.diamond), bands_from(options))
}

// The message for a failed write gives the case's name.
type Output = picture | list

fn Output.render(self, laid: Plan) -> Text {
  match self {
    :picture => elevation.draw(laid)
    :list => listing.write(laid)
  }
}

fn report_error(exit_code: u8, message: Str) -> u8 {
  io.report(exit_code, "diamonds: {system.unquoted_line(message)}")
}

fn main() -> u8 {
  options = cli.read<Options>("diamonds", reject_repeats: true) catch e { return cli.report(e) }
  laid = plan_from(options) catch refusal { return report_error(2, "{refusal}") }

  output = if options.rows { Output.list } else { Output.picture }
  text = output.render(laid)
  io.save_or_print(options.out?.path(), add => add(text)) catch e {
    return report_error(1, "couldn't write the {output.name}: {e}")
  }

  for warning in warnings_for(laid) { io.print_error("diamonds: {warning}") }

  0
}
