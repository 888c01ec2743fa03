// Lays places and tracks out on a grid, which decides where the tracks cross.
import graph
import random { Rng }
import ./story { Line }
import ./village { Place }

// This many cells fit in an 80-column terminal when they're drawn.
pub const columns = 19
pub const rows = 12

pub data Cell { column: Int, row: Int }

pub table Heading | across: Int | down: Int {
  north           | 0           | -1
  east            | 1           | 0
  south           | 0           | 1
  west            | -1          | 0
}

pub fn Heading.is_level(self) -> Bool { @down == 0 }

pub fn Cell.toward(self, heading: Heading) -> Cell {
  Cell { column: @column + heading.across, row: @row + heading.down }
}

// A place covers `cell` and the one to its east, so up to six tracks can meet there.
pub data Site { place: Place, cell: Cell }

fn Site.cells(self) -> [Cell; 2] { [@cell, @cell.toward(:east)] }

// A track starts in a cell of its line's heel, and its last pace ends in a cell of the toe.
pub data Track { line: Line, start: Cell, paces: List<Heading> }

pub data Junction { cell: Cell, level: Line, upright: Line }

pub data Field { sites: List<Site>, tracks: List<Track> = [], junctions: List<Junction> = [] }

pub fn Field.places(self) -> List<Place> { @sites.map(site => site.place) }

pub fn Field.crossed_lines(self) -> List<(Line, Line)> {
  @junctions.map(junction => (junction.level, junction.upright))
}

// Returns none if this try left no room for some place or track, or tangled two tracks twice.
pub fn lay_out(lines: [Line], edit rng: Rng) -> Field? {
  var field = Field { sites: try choose_sites(lines, edit rng) }
  var ground = Ground.around(field.sites)
  for line in lines.sorted_by(line => span(field.sites, line)) {
    track = try ground.find_track(line, site_of(field.sites, line.heel))
    junctions = ground.tread(track)
    others = junctions.map(found => if found.level == line { found.upright } else { found.level })
    if Set.of(others).size < others.size { return none }
    field.junctions.extend(junctions)
    field.tracks.push(track)
  }

  field
}

// The tightest of a few scatterings, since tracks that all cross the whole field are hard to
// follow.
fn choose_sites(lines: [Line], edit rng: Rng) -> List<Site>? {
  // X goes first, while the middle is free.
  places = Place.all.filter(place => lines.any(line => line.touches(place))).reversed()
  var tries = List<List<Site>>()
  for _ in 0..12 {
    if scatter(places, edit rng) is some(sites) { tries.push(sites) }
  }

  tries.min_by(sites => lines.sum(line => span(sites, line)))
}

fn scatter(places: [Place], edit rng: Rng) -> List<Site>? {
  var free = List.filled_by(rows * columns, cell_at).filter(cell => cell.column < columns - 1)
  var sites = List<Site>()
  rng.shuffle(edit free)
  for place in places {
    cell = try free.first_where(cell => suits(place, cell))
    sites.push(Site { place, cell })
    free.retain(other => (other.column - cell.column).abs() > 3 or (other.row - cell.row).abs() > 2)
  }

  sites
}

// Houses stand around the edge, landmarks in the open, and X in the middle.
fn suits(place: Place, cell: Cell) -> Bool {
  from_side = min(cell.column, columns - 2 - cell.column)
  from_end = min(cell.row, rows - 1 - cell.row)
  if place.has_roof { return (from_side == 0) != (from_end == 0) }
  if place == :x { from_side >= 7 and from_end >= 4 } else { from_side >= 2 and from_end >= 2 }
}

fn site_of(sites: [Site], place: Place) -> Site {
  sites.first_where(site => site.place == place) else panic("both ends of each line have a site")
}

fn span(sites: [Site], line: Line) -> Int {
  (heel, toe) = (site_of(sites, line.heel).cell, site_of(sites, line.toe).cell)
  (heel.column - toe.column).abs() + (heel.row - toe.row).abs()
}

fn cell_at(index: Int) -> Cell { Cell { column: index % columns, row: index / columns } }

fn Cell.index(self) -> Int { @row * columns + @column }

fn Cell.is_on_field(self) -> Bool { 0 <= @column < columns and 0 <= @row < rows }

// What a cell holds. Tracks cross only at right angles and away from doorsteps, so that a crossing
// can't be misread.
type Patch = open | doorstep | site(Place) | straight(Line, is_level: Bool) | full

type Ground { patches: List<Patch> }

fn Ground.around(sites: [Site]) -> Ground {
  var patches = List.filled(rows * columns, Patch.open)
  for site in sites {
    for cell in site.cells().flat_map(cell => Heading.all.map(heading => cell.toward(heading))) {
      if cell.is_on_field() { patches[cell.index()] = :doorstep }
    }

    for cell in site.cells() { patches[cell.index()] = :site(site.place) }
  }

  Ground { patches }
}

// Doorsteps are dear, to keep them free for the tracks that need them.
fn Patch.cost(self, heading: Heading, goal: Place) -> u32? {
  match self {
    :open => 2
    :doorstep => 9
    :site(place) if place == goal => 0
    :straight(_, is_level) if is_level != heading.is_level() => 2
    else => none
  }
}

const turn_cost: u32 = 3

// The search's nodes are cells, each with the heading that it was entered by.
fn node(cell: Cell, heading: Heading) -> Int { cell.index() * 4 + Int(heading) }

fn pose(node: Int) -> (Cell, Heading) { (cell_at(node / 4), Heading.all[node % 4]) }

fn Ground.find_track(self, line: Line, start: Site) -> Track? {
  var search = graph.Search.new(rows * columns * 4)

  // allow(slow-guard): there are only eight starts.
  search.start(start.cells().flat_map(cell => {
    Heading.all.map(heading => graph.Step { to: node(cell, heading), cost: 0 })
  }))

  while search.next() is some((at, _)) {
    (cell, heading) = pose(at)
    patch = @patches[cell.index()]
    if patch == :site(line.toe) {
      path = search.paths.path(at) else panic("the search has reached this node")
      poses = path.nodes.map(each => pose(each))
      return Track { line, start: poses[0].0, paces: poses[1..].map(each => each.1) }
    }

    for onward in Heading.all {
      next = cell.toward(onward)
      if not next.is_on_field() or (patch is :straight(_, _) and onward != heading) { continue }
      cost = @patches[next.index()].cost(onward, line.toe) else continue
      turn = if onward == heading { 0 } else { turn_cost }
      _ = search.relax(graph.Step { to: node(next, onward), cost: cost + turn })
    }
  }

  none
}

// Marks the track's cells as used, and returns where it crosses earlier tracks.
fn Ground.tread(edit self, track: Track) -> List<Junction> {
  var junctions = List<Junction>(), cell = track.start
  for at in 1..track.paces.size {
    heading = track.paces[at - 1]
    cell = cell.toward(heading)
    edit patch = @patches[cell.index()]
    if patch is :straight(other, is_level) {
      (level, upright) = if is_level { (other, track.line) } else { (track.line, other) }
      junctions.push(Junction { cell, level, upright })
    }

    can_be_crossed = patch == :open and track.paces[at] == heading
    patch = if can_be_crossed { :straight(track.line, heading.is_level()) } else { :full }
  }

  junctions
}
