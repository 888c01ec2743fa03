import ./village { Villager }

test "no word that joins a sentence together is taken for a name" {
  joining = "about across after along and around as at before behind beside between by down for "
    + "from in inside into near of off on onto or out outside over past then through to toward "
    + "under up via with"
  titles = Place.all.map(place => place.title) + Villager.all.map(villager => villager.title)
  expect joining.words().filter(word => titles.any(title => is_short_for(word, title))) == []
}
