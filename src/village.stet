// The places and people that cases are made from.

// Each place has its own initial, since players name them that way. The map has room for five
// letters. X is the spot in the middle of the field where the missing walker's prints stop.
pub table Place | title: Str | has_roof: Bool {
  barn          | "Barn"     | true
  dairy         | "Dairy"    | true
  forge         | "Forge"    | true
  hall          | "Hall"     | true
  inn           | "Inn"      | true
  lodge         | "Lodge"    | true
  mill          | "Mill"     | true
  cairn         | "Cairn"    | false
  gate          | "Gate"     | false
  oak           | "Oak"      | false
  pond          | "Pond"     | false
  stile         | "Stile"    | false
  well          | "Well"     | false
  yew           | "Yew"      | false
  x             | "X"        | false
}

pub Place is Shown {
  fn text(self) -> Text {
    if self == :x { "X" } else { "the {@title}" }
  }
}

pub table Villager | title: Str | keepsake: Str {
  ada              | "Ada"      | "red mitten"
  bram             | "Bram"     | "clay pipe"
  cora             | "Cora"     | "hair ribbon"
  dov              | "Dov"      | "brass button"
  edith            | "Edith"    | "silver thimble"
  finn             | "Finn"     | "tin whistle"
}

// The map shows a size as one digit.
pub type Boot = Int where 1 <= it <= 9

// A villager's part in one case. `home` is where they were when the snow stopped falling.
pub data Person { villager: Villager, boot: Boot, home: Place }

pub Person is Shown {
  fn text(self) -> Text { @villager.title }
}
