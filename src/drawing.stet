// Draws the map of the tracks.
import ./field { Cell, Field, Heading, Site, Track, columns, rows }
import ./snow { Crossing, Snow, Stretch }
import ./story { Line }

pub const legend = """
  ─7──►  size 7 boots, toes this way   ═══  deep prints   [House]  (landmark)
  ─ │ ─  at a crossing, the unbroken track lies on top
  """

// The corners go clockwise from the top left.
table Pen | level: Char | upright: Char | corners: Str {
  faint   | '·'         | '·'           | "····"
  shallow | '─'         | '│'           | "╭╮╯╰"
  deep    | '═'         | '║'           | "╔╗╝╚"
}

fn Pen.stroke(self, entry: Heading, exit: Heading) -> Char {
  match (entry, exit) {
    (:north, :east) | (:west, :south) => @corners.char_list()[0]
    (:east, :south) | (:north, :west) => @corners.char_list()[1]
    (:south, :west) | (:east, :north) => @corners.char_list()[2]
    (:west, :north) | (:south, :east) => @corners.char_list()[3]
    else => if entry.is_level() { @level } else { @upright }
  }
}

table arrow(heading: Heading) -> Char {
  :north => '▲'
  :east  => '►'
  :south => '▼'
  :west  => '◄'
}

fn pen_for(snow: Snow, line: Line) -> Pen {
  stretch = snow.stretch_on(line) else return :faint
  if stretch.depth == :deep { :deep } else { :shallow }
}

// Tracks that have no stretch in `snow` are drawn as dots.
pub fn draw(field: Field, snow: Snow) -> Text {
  var canvas = Canvas { lines: List.filled(2 * rows - 1, List.filled(4 * columns - 1, Char(' '))) }
  for track in field.tracks {
    canvas.draw_track(track, pen_for(snow, track.line))
    if snow.stretch_on(track.line) is some(stretch) { canvas.mark_track(track, stretch) }
  }

  for junction in field.junctions {
    spot = center(junction.cell)
    if snow.crossings.has(Crossing { top: junction.upright, under: junction.level }) {
      canvas.write(spot.moved(:west, 1), " {pen_for(snow, junction.upright).upright} ")
    } else {
      canvas.put(spot, pen_for(snow, junction.level).level)
    }
  }

  for site in field.sites { canvas.write(center(site.cell).moved(:west, 1), label(site)) }
  canvas.text()
}

fn label(site: Site) -> Text {
  title = site.place.title
  centered = title.pad_start((5 + title.size) / 2).pad_end(5)
  if site.place.has_roof { "[{centered}]" } else { "({centered})" }
}

// A character's position. Cells are four characters apart across and two down, which looks square.
data Spot { x: Int, y: Int }

fn center(cell: Cell) -> Spot { Spot { x: 4 * cell.column + 1, y: 2 * cell.row } }

fn pace_length(heading: Heading) -> Int {
  if heading.is_level() { 4 } else { 2 }
}

fn Spot.moved(self, heading: Heading, distance: Int) -> Spot {
  Spot { x: @x + heading.across * distance, y: @y + heading.down * distance }
}

type Canvas { lines: List<List<Char>> }

fn Canvas.put(edit self, spot: Spot, glyph: Char) { @lines[spot.y][spot.x] = glyph }

fn Canvas.write(edit self, spot: Spot, text: Str) {
  for at, glyph in text.char_list() { @put(spot.moved(:east, at), glyph) }
}

fn Canvas.draw_track(edit self, track: Track, pen: Pen) {
  var spot = center(track.start)
  for at, heading in track.paces {
    if at > 0 { @put(spot, pen.stroke(track.paces[at - 1], heading)) }
    for _ in 0..pace_length(heading) {
      spot = spot.moved(heading, 1)
      @put(spot, pen.stroke(heading, heading))
    }
  }
}

// The size goes at the heel, and an arrow at the toe and now and then along the way.
fn Canvas.mark_track(edit self, track: Track, stretch: Stretch) {
  var cell = track.start
  last = track.paces.size - 1
  for at, heading in track.paces {
    halfway = center(cell).moved(heading, pace_length(heading) / 2)
    if at == 0 {
      @write(halfway, "{stretch.boot}")
    } else if at == last {
      @put(halfway, arrow(heading))
    } else if at % 3 == 0 and track.paces[at - 1] == heading {
      @put(center(cell), arrow(heading))
    }

    cell = cell.toward(heading)
  }
}

fn Canvas.text(self) -> Text {
  var text = ""
  for glyphs in @lines {
    var line = ""
    for glyph in glyphs { line.push_char(glyph) }
    text.add("{line.trim_end()}\n")
  }

  text.trim_chars("\n")
}
