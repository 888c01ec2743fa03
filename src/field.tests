import ./samples { elopement_snow, line }

fn cells_of(track: Track) -> List<Cell> {
  var cells: List<Cell> = [track.start]
  for at, heading in track.paces { cells.push(cells[at].toward(heading)) }
  cells
}

fn elopement_field(seed: Int) -> Field? {
  var rng = random.new(seed)
  lay_out(elopement_snow().stretches.map(stretch => stretch.line), edit rng)
}

test "tracks join their places, and share a cell only at a junction" (seed: Int) {
  field = elopement_field(seed) else return
  expect field.tracks.size == 5
  var visitors = Map<Cell, Set<Line>>()
  for track in field.tracks {
    cells = cells_of(track)
    expect site_of(field.sites, track.line.heel).cells().has(cells[0])
    expect site_of(field.sites, track.line.toe).cells().has(cells[cells.size - 1])
    for cell in cells[1..cells.size - 1] {
      expect cell.is_on_field() and not field.sites.any(site => site.cells().has(cell))
      expect visitors.get_or_insert(cell, Set()).add(track.line)
    }
  }

  visitors.retain((_, lines) => lines.size > 1)
  expect visitors == Map.of(field.junctions, it => (it.cell, Set.of([it.level, it.upright])))
}

test "a small night nearly always fits" {
  expect List.filled_by(20, elopement_field).count(field => field is not none) >= 18
}

test "seven tracks can't meet at one place" {
  var rng = random.new(1)
  expect lay_out(Place.all[..7].map(house => line(house, :oak)), edit rng) is none
}
