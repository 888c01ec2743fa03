// Lays places and tracks out on a grid, which decides where the tracks cross.
import graph
import random { Rng }
import ./snow { Crossing, Snow, is_trodden_later, snow_left }
import ./story { Line, Step }
import ./village { Place }

// This many cells fit in an 80-column terminal when they're drawn.
pub const columns = 19
pub const rows = 12

pub data Cell { column: Int, row: Int }

pub table Heading | across: Int | down: Int {
  north           | 0           | -1
  east            | 1           | 0
  south           | 0           | 1
  west            | -1          | 0
}

pub fn Heading.is_level(self) -> Bool { @down == 0 }

pub fn Cell.toward(self, heading: Heading) -> Cell {
  Cell { column: @column + heading.across, row: @row + heading.down }
}

// A place covers `cell` and the one to its east, so up to six tracks can meet there.
pub data Site { place: Place, cell: Cell }

fn Site.cells(self) -> [Cell; 2] { [@cell, @cell.toward(:east)] }

// A track starts in a cell of its line's heel, and its last pace ends in a cell of the toe.
pub data Track { line: Line, start: Cell, paces: List<Heading> }

spec fn Track.reaches(self, cell: Cell, paces_taken: Int) -> Bool {
  0 <= paces_taken <= @paces.size
    and cell.column == @start.column + @paces[..paces_taken].sum(heading => heading.across)
    and cell.row == @start.row + @paces[..paces_taken].sum(heading => heading.down)
}

// Whether the track goes through this cell, on its way between its two places.
spec fn Track.goes_through(self, cell: Cell) -> Bool {
  any paces_taken in 1..@paces.size { @reaches(cell, paces_taken) }
}

fn Track.passes(self, cell: Cell) -> Bool {
  claim result == @goes_through(cell)

  var here = @start
  for at in 1..@paces.size {
    here = here.toward(@paces[at - 1])
    prove @reaches(here, at)
    if here == cell { return true }
  }

  false
}

pub data Junction { cell: Cell, level: Line, upright: Line }

pub fn Junction.joins(self, one: Line, other: Line) -> Bool {
  (@level == one and @upright == other) or (@level == other and @upright == one)
}

pub data Field { sites: List<Site>, tracks: List<Track> = [], junctions: List<Junction> = [] }

pub fn Field.places(self) -> List<Place> { @sites.map(site => site.place) }

pub fn Field.crossed_lines(self) -> List<(Line, Line)> {
  @junctions.map(junction => (junction.level, junction.upright))
}

// Whether the tracks of two different lines both go through this cell.
pub spec fn meet_at(tracks: [Track], one: Line, other: Line, cell: Cell) -> Bool {
  one != other and lies_on(tracks, one, cell) and lies_on(tracks, other, cell)
}

spec fn lies_on(tracks: [Track], line: Line, cell: Cell) -> Bool {
  any track in tracks { track.line == line and track.goes_through(cell) }
}

pub spec fn Field.has_crossing(self, one: Line, other: Line) -> Bool {
  any cell: Cell { meet_at(@tracks, one, other, cell) }
}

// There's a junction wherever two tracks meet and nowhere else, and no two tracks meet twice.
pub spec fn Field.lists_its_junctions(self) -> Bool {
  are_where_tracks_meet(@junctions, @tracks)
    and are_complete(@junctions, @tracks)
    and are_untangled(@junctions)
}

spec fn are_where_tracks_meet(junctions: [Junction], tracks: [Track]) -> Bool {
  every junction in junctions {
    meet_at(tracks, junction.level, junction.upright, junction.cell)
  }
}

spec fn are_complete(junctions: [Junction], tracks: [Track]) -> Bool {
  every one: Line {
    every other: Line {
      every cell: Cell {
        if meet_at(tracks, one, other, cell) { is_listed(junctions, one, other, cell) }
      }
    }
  }
}

spec fn is_listed(junctions: [Junction], one: Line, other: Line, cell: Cell) -> Bool {
  any junction in junctions { junction.cell == cell and junction.joins(one, other) }
}

spec fn are_untangled(junctions: [Junction]) -> Bool {
  every i, junction in junctions {
    every j in 0..i { not junctions[j].joins(junction.level, junction.upright) }
  }
}

// So one entry in the snow is enough for each pair of tracks.
pub proof fn tracks_meet_once(field: Field, one: Line, other: Line, here: Cell, there: Cell) {
  require field.lists_its_junctions()
  require meet_at(field.tracks, one, other, here), meet_at(field.tracks, one, other, there)
  claim here == there
}

// The snow that a story leaves on this field.
pub fn Field.snow_after(self, story: [Step]) -> Snow {
  claim if @lists_its_junctions() { @has_crossings_of(result, story) }

  snow_left(story, @crossed_lines())
}

// The snow lists each crossing of two tracks once, with the one that was trodden later on top, and
// lists nothing else.
pub spec fn Field.has_crossings_of(self, snow: Snow, story: [Step]) -> Bool {
  snow.crossings.all_distinct(crossing => crossing) and every crossing: Crossing {
    snow.crossings.has(crossing)
      == (@has_crossing(crossing.top, crossing.under)
        and is_trodden_later(story, crossing.top, crossing.under))
  }
}

// Returns none if this try left no room for some place or track, or tangled two tracks twice.
pub fn lay_out(lines: [Line], edit rng: Rng) -> Field? {
  claim if result is some(field) { field.lists_its_junctions() }
  claim if result is some(field) { is_permutation(field.tracks.map(track => track.line), lines) }

  var field = Field { sites: try choose_sites(lines, edit rng) }
  var ground = Ground.around(field.sites)
  shortest_first = lines.sorted_by(line => span(field.sites, line))
  for at, line in shortest_first {
    invariant field.tracks.map(track => track.line) == shortest_first[..at]

    track = try ground.find_track(line, site_of(field.sites, line.heel))
    ground.tread(track)
    field.add(track)
    if is_tangled(field.junctions) { return none }
  }

  field
}

fn Field.add(edit self, track: Track) {
  proved require are_where_tracks_meet(@junctions, @tracks) and are_complete(@junctions, @tracks)
  claim are_where_tracks_meet(@junctions, @tracks) and are_complete(@junctions, @tracks)
  claim @tracks == old @tracks + [track]

  @junctions.extend(junctions_along(track, @tracks))
  @tracks.push(track)
}

fn junctions_along(track: Track, others: [Track]) -> List<Junction> {
  claim every junction in result { is_between(junction, track, others) }
  claim every cell: Cell {
    if track.goes_through(cell) { lists_all_at(result, track.line, others, cell) }
  }

  var junctions = List<Junction>(), cell = track.start
  for at in 1..track.paces.size {
    heading = track.paces[at - 1]
    cell = cell.toward(heading)
    prove track.reaches(cell, at)
    junctions.extend(junctions_at(cell, heading, track.line, others))
  }

  junctions
}

fn junctions_at(cell: Cell, heading: Heading, line: Line, others: [Track]) -> List<Junction> {
  claim every junction in result {
    junction.cell == cell and any other in others {
      other.line != line and other.goes_through(cell) and junction.joins(line, other.line)
    }
  }

  claim lists_all_at(result, line, others, cell)

  others.filter(other => other.line != line and other.passes(cell)).map(other => {
    (level, upright) = if heading.is_level() { (line, other.line) } else { (other.line, line) }
    Junction { cell, level, upright }
  })
}

spec fn is_between(junction: Junction, track: Track, others: [Track]) -> Bool {
  track.goes_through(junction.cell) and any other in others {
    other.line != track.line
      and other.goes_through(junction.cell)
      and junction.joins(track.line, other.line)
  }
}

spec fn lists_all_at(junctions: [Junction], line: Line, others: [Track], cell: Cell) -> Bool {
  every other in others {
    if other.line != line and other.goes_through(cell) {
      is_listed(junctions, line, other.line, cell)
    }
  }
}

fn is_tangled(junctions: [Junction]) -> Bool {
  claim result == not are_untangled(junctions)

  for at, junction in junctions {
    if junctions[..at].any(earlier => earlier.joins(junction.level, junction.upright)) {
      return true
    }
  }

  false
}

// The tightest of a few scatterings, since tracks that all cross the whole field are hard to
// follow.
fn choose_sites(lines: [Line], edit rng: Rng) -> List<Site>? {
  // X goes first, while the middle is free.
  places = Place.all.filter(place => lines.any(line => line.touches(place))).reversed()
  var tries = List<List<Site>>()
  for _ in 0..12 {
    if scatter(places, edit rng) is some(sites) { tries.push(sites) }
  }

  tries.min_by(sites => lines.sum(line => span(sites, line)))
}

fn scatter(places: [Place], edit rng: Rng) -> List<Site>? {
  var free = List.filled_by(rows * columns, cell_at).filter(cell => cell.column < columns - 1)
  var sites = List<Site>()
  rng.shuffle(edit free)
  for place in places {
    cell = try free.first_where(cell => suits(place, cell))
    sites.push(Site { place, cell })
    free.retain(other => (other.column - cell.column).abs() > 3 or (other.row - cell.row).abs() > 2)
  }

  sites
}

// Houses stand around the edge, landmarks in the open, and X in the middle.
fn suits(place: Place, cell: Cell) -> Bool {
  from_side = min(cell.column, columns - 2 - cell.column)
  from_end = min(cell.row, rows - 1 - cell.row)
  if place.has_roof { return (from_side == 0) != (from_end == 0) }
  if place == :x { from_side >= 7 and from_end >= 4 } else { from_side >= 2 and from_end >= 2 }
}

fn site_of(sites: [Site], place: Place) -> Site {
  sites.first_where(site => site.place == place) else panic("both ends of each line have a site")
}

fn span(sites: [Site], line: Line) -> Int {
  (heel, toe) = (site_of(sites, line.heel).cell, site_of(sites, line.toe).cell)
  (heel.column - toe.column).abs() + (heel.row - toe.row).abs()
}

fn cell_at(index: Int) -> Cell { Cell { column: index % columns, row: index / columns } }

fn Cell.index(self) -> Int { @row * columns + @column }

fn Cell.is_on_field(self) -> Bool { 0 <= @column < columns and 0 <= @row < rows }

// What a cell holds. Tracks cross only at right angles and away from doorsteps, so that a crossing
// can't be misread.
type Patch = open | doorstep | site(Place) | straight(is_level: Bool) | full

type Ground { patches: List<Patch> }

fn Ground.around(sites: [Site]) -> Ground {
  var patches = List.filled(rows * columns, Patch.open)
  for site in sites {
    for cell in site.cells().flat_map(cell => Heading.all.map(heading => cell.toward(heading))) {
      if cell.is_on_field() { patches[cell.index()] = :doorstep }
    }

    for cell in site.cells() { patches[cell.index()] = :site(site.place) }
  }

  Ground { patches }
}

// Doorsteps are dear, to keep them free for the tracks that need them.
fn Patch.cost(self, heading: Heading, goal: Place) -> u32? {
  match self {
    :open => 2
    :doorstep => 9
    :site(place) if place == goal => 0
    :straight(is_level) if is_level != heading.is_level() => 2
    else => none
  }
}

const turn_cost: u32 = 3

// The search's nodes are cells, each with the heading that it was entered by.
fn node(cell: Cell, heading: Heading) -> Int { cell.index() * 4 + Int(heading) }

fn pose(node: Int) -> (Cell, Heading) { (cell_at(node / 4), Heading.all[node % 4]) }

fn Ground.find_track(self, line: Line, start: Site) -> Track? {
  claim if result is some(track) { track.line == line }

  var search = graph.Search.new(rows * columns * 4)

  // allow(slow-guard): there are only eight starts.
  search.start(start.cells().flat_map(cell => {
    Heading.all.map(heading => graph.Step { to: node(cell, heading), cost: 0 })
  }))

  while search.next() is some((at, _)) {
    (cell, heading) = pose(at)
    patch = @patches[cell.index()]
    if patch == :site(line.toe) {
      path = search.paths.path(at) else panic("the search has reached this node")
      poses = path.nodes.map(each => pose(each))
      return Track { line, start: poses[0].0, paces: poses[1..].map(each => each.1) }
    }

    for onward in Heading.all {
      next = cell.toward(onward)
      if not next.is_on_field() or (patch is :straight(_) and onward != heading) { continue }
      cost = @patches[next.index()].cost(onward, line.toe) else continue
      turn = if onward == heading { 0 } else { turn_cost }
      _ = search.relax(graph.Step { to: node(next, onward), cost: cost + turn })
    }
  }

  none
}

// Marks the track's cells as used.
fn Ground.tread(edit self, track: Track) {
  var cell = track.start
  for at in 1..track.paces.size {
    heading = track.paces[at - 1]
    cell = cell.toward(heading)
    edit patch = @patches[cell.index()]
    can_be_crossed = patch == :open and track.paces[at] == heading
    patch = if can_be_crossed { :straight(heading.is_level()) } else { :full }
  }
}
