import ./samples { elopement_case }

test "new takes at most one level and one number, in either order, and ignores neither" {
  case = elopement_case()
  typed = List.filled_by(each(0..4), _ => each("easy", "hard", "5", "000"))
  levels = typed.filter_map(word => Level.from_name(word))
  numbers = typed.filter_map(word => word.to_int())
  line = "new {typed.join(each(" ", ",", ", "))}"
  if levels.size > 1 or numbers.size > 1 {
    expect parse(line, case, []) fails Mistake {
      message: "A case is easy, medium or hard, with a number from 0 to 4294967295.",
    }
  } else {
    meant = CaseId { level: levels.first() else :easy, number: u32(numbers.first() else 2) }
    expect parse(line, case, []) == :open(meant)
  }
}
