// Reads a drawn map as a player would, knowing only the legend.
import ./snow { Crossing, Snow, Stretch }
import ./story { Line }
import ./village { Place }

type Spot = (Int, Int)

data Picture { glyphs: Map<Spot, Char>, labels: Map<Spot, Place> }

fn picture_of(map: Str) -> Picture {
  var glyphs = Map<Spot, Char>(), labels = Map<Spot, Place>()
  for y, line in map.lines() {
    row = line.char_list()
    for x, glyph in row {
      glyphs[(x, y)] = glyph
      if glyph is not '[' | '(' { continue }
      title = row[x + 1..x + 6].map(letter => "{letter}").join("")
      place = Place.from_name(title.trim().lower_ascii()) else panic("a label names a place")
      for offset in 0..7 { labels[(x + offset, y)] = place }
    }
  }

  Picture { glyphs, labels }
}

// A stretch, the spots where it can be seen, and those where something else lies over it.
data Traced { stretch: Stretch, shown: List<Spot>, hidden: List<Spot> }

fn follow(picture: Picture, start: Spot, boot: Int) -> Traced? {
  var x = start.0, y = start.1
  ways = [(1, 0), (-1, 0), (0, 1), (0, -1)]
  var way = try ways.first_where(((dx, dy)) => picture.labels.has((x - dx, y - dy)))
  heel = try picture.labels.get((x - way.0, y - way.1))
  var shown = List<Spot>(), hidden = List<Spot>(), is_deep = false
  while not picture.labels.has((x, y)) {
    glyph = try picture.glyphs.get((x, y))
    is_hidden = if way.0 == 0 { glyph is '─' | '═' } else { glyph is '│' | '║' }
    if is_hidden { hidden.push((x, y)) } else { shown.push((x, y)) }
    if not is_hidden and glyph is '═' | '║' { is_deep = true }
    match glyph {
      '╭' | '╯' | '╔' | '╝' => way = (-way.1, -way.0)
      '╮' | '╰' | '╗' | '╚' => way = (way.1, way.0)
      else => if "►◄▼▲".char_list().find(glyph) is some(at) and ways[at] != way { return none }
    }

    x += way.0
    y += way.1
  }

  line = Line { heel, toe: try picture.labels.get((x, y)) }
  Traced {
    stretch: Stretch { line, boot, depth: if is_deep { :deep } else { :shallow } },
    shown,
    hidden,
  }
}

pub fn expect_map_shows(map: Str, snow: Snow) {
  picture = picture_of(map)
  var tracks = List<Traced>(), crossings = List<Crossing>()
  for spot, glyph in picture.glyphs {
    boot = glyph.to_digit(10) else continue
    tracks.push(follow(picture, spot, boot) else panic("a track leads to a place"))
  }

  for lower in tracks {
    for spot in lower.hidden {
      upper = tracks.first_where(track => track.shown.has(spot)) else panic("something is on top")
      crossings.push(Crossing { top: upper.stretch.line, under: lower.stretch.line })
    }
  }

  expect (tracks.size, crossings.size) == (snow.stretches.size, snow.crossings.size)
  expect Set.of(tracks.map(track => track.stretch)) == Set.of(snow.stretches)
  expect Set.of(crossings) == Set.of(snow.crossings)
}
