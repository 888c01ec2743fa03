// These tests run the real main on a simulated machine.
import server/scenarios { CommandResult, run_command }

test "a game opens, answers each line, and stops at quit or the end of its input" with scenarios {
  opening = Game.new(generate(CaseId { level: :easy, number: 5 })).opening()
  scenarios.run(main, autostart: false, () => {
    expect run_command("--case 5") == CommandResult { stdout: "{opening}\n\n" }
    expect run_command("--case 5", input: "\nmap 0\r\nquit\nmap\n") == CommandResult {
      stdout: "{opening}\n\nNobody here wears size \"0\".\n\nIt begins to snow again.\n\n",
    }
  })
}

test "a random case can be opened again by the number in its title" with scenarios {
  scenarios.run(main, autostart: false, () => {
    first = run_command("")
    number = first.stdout.lines()[0].trim_prefix("WHERE THE FOOTPRINTS END: easy case ")
    expect first.exit_code == 0 and run_command("--case {number}") == first
  })
}

test "a wrong option is refused" with scenarios {
  arguments = each("--level fiendish", "--case -1", "--case 4294967296")
  scenarios.run(main, autostart: false, () => {
    expect run_command(arguments) is CommandResult { exit_code: 2, stdout: "", .. }
  })
}

test "the story in README.md solves case 11" with scenarios {
  input = """
    Finn walks to the Gate, then to X
    Finn steps back to the Gate
    Edith walks to the Well, then to the Barn
    Edith carries Bram to the Forge
    Edith walks to the Gate
    Edith carries Finn back to the Forge
    submit
    """
  scenarios.run(main, autostart: false, () => {
    expect run_command("--case 11", input: input).stdout.contains("SOLVED.")
  })
}
