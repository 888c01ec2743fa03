import random
import ./field { Junction, lay_out }
import ./map_reader { expect_map_shows }
import ./night { Plot, invent }
import ./samples { ada, bram, elopement, line, walks }
import ./snow { snow_left }
import ./story { Step, lines_walked }

fn crossroads(story: [Step]) -> Text {
  (level, upright) = (line(:inn, :oak), line(:forge, :well))
  field = Field {
    sites: [
      Site { place: :forge, cell: Cell { column: 3, row: 0 } },
      Site { place: :inn, cell: Cell { column: 0, row: 2 } },
      Site { place: :oak, cell: Cell { column: 5, row: 2 } },
      Site { place: :well, cell: Cell { column: 4, row: 3 } },
    ],
    tracks: [
      Track { line: level, start: Cell { column: 1, row: 2 }, paces: [:east, :east, :east, :east] },
      Track {
        line: upright,
        start: Cell { column: 3, row: 0 },
        paces: [:south, :south, :south, :east],
      },
    ],
    junctions: [Junction { cell: Cell { column: 3, row: 2 }, level, upright }],
  }

  draw(field, snow_left(story, field.crossed_lines()))
}

test "the later track is unbroken, and deep prints are double" {
  expect crossroads([walks(ada, :inn, :oak), walks(bram, :forge, :well, ada)]) == """
                [Forge]
                 9
                 ║
                 ║
    [ Inn ]5──── ║ ────►( Oak )
                 ║
                 ╚═►(Well )
    """
}

test "a track that nobody has walked is dotted" {
  expect crossroads([walks(ada, :inn, :oak)]) == """
                [Forge]
                 ·
                 ·
                 ·
    [ Inn ]5───────────►( Oak )
                 ·
                 ···(Well )
    """
}

test "the snow can be read back from its map" (seed: Int) {
  var rng = random.new(seed)
  field = lay_out(lines_walked(elopement()), edit rng) else return
  snow = snow_left(elopement(), field.crossed_lines())
  expect_map_shows(draw(field, snow), snow)
}

test "so can the snow of a crowded night" {
  plot = Plot { people: 4, boots: 3, houses: 5, landmarks: 4, lifts: 2, feints: 1 }
  var rng = random.new(1), maps_read = 0
  while maps_read < 100 {
    story = invent(plot, edit rng)?.story else continue
    field = lay_out(lines_walked(story), edit rng) else continue
    snow = snow_left(story, field.crossed_lines())
    expect_map_shows(draw(field, snow), snow)
    maps_read += 1
  }
}
