import cli
import io
import ./game { Game }
import ./generator { CaseId, Level, generate }

// Where the Footprints End: untangle the tracks in the snow, and find the missing walker.
data Options {
  level: Level = :easy,  // how tangled the night is
  case: u32?,            // play this case, and not a random one
}

Options is cli.Cli { level as "-l --level", case as "-c --case NUMBER" }

fn main() -> u8 {
  options = cli.read<Options>("footprints") catch e { return cli.report(e) }

  // A random number is kept short, so that it's easy to pass on to a friend.
  number = options.case else u32(Random.below(100_000))
  var session = Game.new(generate(CaseId { level: options.level, number }))
  Console.print("{session.opening()}\n")

  var input = io.stdin()
  while not session.is_over {
    line = input.read_line() else break
    if session.respond(line.utf8_lossy()) is some(reply) { Console.print("{reply}\n") }
  }

  0
}
