// Draws a plan as an SVG elevation, with a table of its bricks and lintels.
import markup
import ./plan { Plan }
import ./rows { Brick, Kind }
import ./wall { Opening, Wall }

// These are in pixels.
const unit = 12
const padding = 56  // at the left and right of the page
const wall_top = 84
const ruler_height = 64
const line_height = 24
const table_width = 360
const letter_width = 10  // enough for a caption's average letter, even in a wide font

const mortar = "#e6dcc8"
const stone = "#bdb8ab"
const ink = "#33291f"

// Bricks vary a little, as they do from a kiln. Cut ones are paler, so that they're easy to find.
fn shades(kind: Kind) -> [Str; 4] {
  match kind {
    :stretcher | :header => ["#b9583a", "#c06242", "#b25237", "#c46a47"]
    :three_quarter | :closer => ["#dc9160", "#df9968", "#d98c5c", "#de9564"]
    :dark_header => ["#2c2f3b", "#343645", "#272932", "#373643"]
  }
}

fn shade(brick: Brick, y: Int) -> Str {
  mixed = (u32.wrap(brick.left) *% 0x9e3779b1) ^ (u32.wrap(y) *% 0x85ebca6b)
  shades(brick.kind)[(mixed *% 0xc2b2ae35) >> 30]
}

fn page_x(x: Int) -> Int { padding + x * unit }
fn page_y(wall: Wall, y: Int) -> Int { wall_top + (wall.height - y) * unit }

// Bricks and lintels keep the wall's own units, so that their places can be read from the file.
fn draw_masonry(plan: Plan) -> Html {
  var pieces: Html = ""
  for y, row in plan.rows {
    for brick in row {
      pieces.add(
        "<rect class='{brick.kind.name}' x='{brick.left}' y='{y}' width='{brick.kind.width}' height='1' fill='{shade(brick, y)}'/>\n"
      )
    }
  }

  for lintel in plan.wall.lintels {
    pieces.add(
      "<rect class='lintel' x='{lintel.left}' y='{lintel.bottom}' width='{lintel.width}' height='{lintel.height}' fill='{stone}'/>\n"
    )
  }

  """
    <g transform='translate({page_x(0)} {page_y(plan.wall, 0)}) scale({unit} -{unit})' stroke='{mortar}' stroke-width='0.13'>
    {pieces}</g>
    """
}

fn draw_opening(wall: Wall, opening: Opening) -> Html {
  x = page_x(opening.left)
  y = page_y(wall, opening.rect().top())
  width = opening.width * unit
  height = opening.height * unit

  // A window is split into panes, and a door into planks.
  (fill, bar_color, columns, tiers) = match opening.kind {
    :window => ("#b7d0da", "#fffdf6", opening.width.ceil_div(5), opening.height.ceil_div(5))
    :door => ("#4f7561", "#3a5848", opening.width.ceil_div(2), 1)
  }

  var bars = ""
  for column in 1..columns {
    bars.add("M{x + width * column / columns} {y + 2}v{height - 4}")
  }

  for tier in 1..tiers { bars.add("M{x + 2} {y + height * tier / tiers}h{width - 4}") }

  """
    <g><title>{opening.text()}</title>
    <rect x='{x + 3}' y='{y + 3}' width='{width - 6}' height='{height - 6}' fill='{fill}' stroke='{bar_color}' stroke-width='5'/>
    <path d='{bars}' stroke='{bar_color}' stroke-width='2'/></g>\n
    """
}

// Numbers the height up the left side and the length along the ground.
fn draw_rulers(wall: Wall) -> Html {
  ground = page_y(wall, 0)
  var ticks = "", labels: Html = ""
  for x in 0..=wall.width by 4 {
    ticks.add("M{page_x(x)} {ground + 5}v5")
    if x % 8 == 0 {
      labels.add("<text x='{page_x(x)}' y='{ground + 23}' text-anchor='middle'>{x}</text>\n")
    }
  }

  for y in 4..=wall.height by 4 {
    ticks.add("M{padding - 9} {page_y(wall, y)}h5")
    labels.add("<text x='{padding - 13}' y='{page_y(wall, y) + 4}' text-anchor='end'>{y}</text>\n")
  }

  """
    <path d='M{padding - 16} {ground + 2}H{page_x(wall.width) + 16}' stroke='{ink}' stroke-width='3'/>
    <path d='{ticks}' stroke='{ink}'/>
    <g font-size='11'>{labels}</g>
    """
}

fn draw_swatch(y: Int, width: Int, fill: Str) -> Html {
  "<rect x='{padding}' y='{y - 11}' width='{width * unit}' height='{unit}' fill='{fill}'/>"
}

fn draw_table_line(y: Int, color: Str, cut: Str, count: Int) -> Html {
  """
    <text x='{padding + 64}' y='{y}'>{color}</text><text x='{padding + 120}' y='{y}'>{cut}</text><text x='{padding + table_width}' y='{y}' text-anchor='end'>{count.with_commas()}</text>\n
    """
}

fn draw_table(plan: Plan, top: Int) -> Html {
  var lines: Html = "", y = top, total = 0
  for kind in Kind.all {
    count = plan.count(kind)
    lines.add(draw_swatch(y, kind.width, shades(kind)[0]))
    lines.add(draw_table_line(y, kind.color, kind.cut, count))
    total += count
    y += line_height
  }

  """
    {lines}<path d='M{padding} {y - 15}h{table_width}' stroke='{ink}'/>
    <g font-weight='bold'>{draw_table_line(y + 3, "all", "pieces", total)}</g>
    """
}

// Returns how many lintels there are of each width and height, narrowest first.
fn count_lintels(wall: Wall) -> Map<(Int, Int), Int> {
  var counts = Map<(Int, Int), Int>()
  for lintel in wall.lintels.sorted_by(lintel => lintel.width) {
    counts.increment((lintel.width, lintel.height))
  }

  counts
}

fn draw_lintel_table(counts: Map<(Int, Int), Int>, top: Int) -> Html {
  var lines: Html = "", y = top
  for (width, height), count in counts {
    lines.add(draw_swatch(y, Kind.stretcher.width, stone))
    lines.add(draw_table_line(y, "stone", "lintel {width} by {height}", count))
    y += line_height
  }

  lines
}

fn caption_for(plan: Plan) -> Text {
  wall = plan.wall
  var caption = "Wall {wall.width} by {wall.height} quarter bricks, bond {plan.bond.text()}, diamonds of {plan.lattice.diamond_side()} headers a side"
  if wall.borders.plinth > 0 { caption.add(", plinth {wall.borders.plinth}") }
  if wall.borders.top > 0 { caption.add(", top {wall.borders.top}") }
  if wall.borders.margin > 0 { caption.add(", margin {wall.borders.margin}") }
  caption
}

pub fn draw(plan: Plan) -> Text {
  wall = plan.wall
  caption = caption_for(plan)
  table_top = page_y(wall, 0) + ruler_height
  width = 2 * padding + max(wall.width * unit, max(caption.size * letter_width, table_width))
  lintel_counts = count_lintels(wall)
  lintel_table_top = table_top + Kind.all.size * line_height + 36
  height = lintel_table_top + lintel_counts.size * line_height
  openings = wall.openings.map(opening => draw_opening(wall, opening))

  page: Html = """
    <svg xmlns='http://www.w3.org/2000/svg' width='{width}' height='{height}' viewBox='0 0 {width} {height}' font-family='Georgia, serif' font-size='14' fill='{ink}'>
    <title>Diamonds in a brick wall</title>
    <rect width='{width}' height='{height}' fill='#faf6ec'/>
    <text x='{padding}' y='42' font-size='22'>{plan.heading()}</text>
    <text x='{padding}' y='66'>{caption}</text>
    {draw_masonry(plan)}
    {openings}{draw_rulers(wall)}
    {draw_table(plan, table_top)}{draw_lintel_table(lintel_counts, lintel_table_top)}
    </svg>\n
    """

  page.xml()
}
