// Reads the words that a player types.
import printf
import ./prose { series }
import ./village { Person, Place }

// A line that can't be acted on, with what to tell the player.
pub data Mistake { message: Text }

// A line's words, and the position of the word that follows each comma and each arrow.
pub data Typed { words: List<Text> = [], commas: List<Int> = [], arrows: List<Int> = [] }

// A stretch can be typed as it's printed, as in "Oak→X".
pub fn split(line: Str) -> Typed {
  plain = line.lower_ascii().trim().trim_suffix(".").replace("→", " → ").replace(",", " , ")
  var typed = Typed {}
  for word in plain.words() {
    match word {
      "," => typed.commas.push(typed.words.size)
      "→" => typed.arrows.push(typed.words.size)
      "the" => {}
      else => typed.words.push(printf.replace_control_chars(word))
    }
  }

  typed
}

// What would have been typed if the line had stopped just after this many words.
pub fn Typed.first(self, count: Size) -> Typed {
  require count <= @words.size

  Typed {
    words: @words[..count],
    commas: @commas.filter(at => at < count),
    arrows: @arrows.filter(at => at < count),
  }
}

// What would have been typed if the line had begun just after this many words.
pub fn Typed.without_first(self, count: Size) -> Typed {
  require count <= @words.size

  Typed {
    words: @words[count..],
    commas: @commas.filter(at => at >= count).map(at => at - count),
    arrows: @arrows.filter(at => at >= count).map(at => at - count),
  }
}

// Whether one part of a sentence ends just before the word at this position.
pub fn Typed.pauses_before(self, at: Size) -> Bool {
  require 0 < at <= @words.size

  at == @words.size or @commas.has(at) or @words[at - 1..=at].any(joins_parts)
}

pub fn joins_parts(word: Str) -> Bool { word is "and" | "then" }

pub fn means_backward(word: Str) -> Bool { word is "back" | "backward" | "backwards" }

// Any start of a name will do for it, unless it's a word that a player may mean for itself.
fn is_short_for(word: Str, title: Str) -> Bool {
  word is not "in" | "for" and title.lower_ascii().starts_with(word)
}

pub fn person_named(word: Str, people: [Person]) -> Person? {
  people.first_where(person => is_short_for(word, person.villager.title))
}

pub fn read_person(word: Str, people: [Person]) -> Person {
  person = person_named(word, people)
  names = series(people.map(each => "{each}"))
  person else fail Mistake { message: "There's no \"{word}\" in this case, only {names}." }
}

pub fn read_place(word: Str, places: [Place]) -> Place {
  if places.first_where(place => is_short_for(word, place.title)) is some(place) { return place }
  titles = places.map(place => "{place.title}").sorted()
  fail Mistake { message: "There's no \"{word}\" on this map. It has {series(titles)}." }
}

expect split("  Look THE Oak→X, now. ")
  == Typed { words: ["look", "oak", "x", "now"], commas: [3], arrows: [2] }

expect Place.all.all(place => read_place(place.name[..1], Place.all) == place)

expect read_place("mill", [:oak, :inn]) fails Mistake {
  message: "There's no \"mill\" on this map. It has Inn and Oak.",
}
