// Plays a game for a test, without running main.
import ./game { Game }
import ./generator { Case, CaseId, generate }
import ./samples { elopement_case }

pub fn easy(number: u32) -> Case { generate(CaseId { level: :easy, number }) }
pub fn medium(number: u32) -> Case { generate(CaseId { level: :medium, number }) }
pub fn hard(number: u32) -> Case { generate(CaseId { level: :hard, number }) }

// A game as some lines have left it, and its reply to each of them that wasn't blank.
pub data Played { game: Game, replies: List<Text> }

// Opens the case, or else the elopement, and types each line of each text.
pub fn play(texts: [Str], take case: Case? = none) -> Played {
  var game = Game.new(case else elopement_case()), replies = List<Text>()
  for text in texts {
    for line in text.lines() {
      answer = game.respond(line)
      expect (answer is none) == line.is_blank()
      if answer is some(page) { replies.push(page) }
    }
  }

  Played { game, replies }
}

// The reply to the last line that isn't blank.
pub fn reply(texts: [Str], take case: Case? = none) -> Text {
  play(texts, case).replies.last() else panic("only a blank line has no reply")
}

// How a nudge begins when the story is sound so far.
pub const could_come = "Nothing is wrong so far. This could come next:"
pub const no_step = "Nothing is wrong so far, but I have no step to offer for"
