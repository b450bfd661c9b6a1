// What everyone is called. Someone whom Vi invented gets a name when she first speaks of them.
import random { Rng }
import unicode
import ./lore
import ./tree { Id, Sex, Tree }

// Deals its cards in a shuffled order, and then in that order again.
pub type Deck { cards: List<Text>, dealt: Size = 0 }

pub fn Deck.new(take cards: List<Text>, edit rng: Rng) -> Deck {
  rng.shuffle(edit cards)
  Deck { cards }
}

pub fn Deck.deal(edit self) -> Text {
  @dealt += 1
  @cards[(@dealt - 1) % @cards.size]
}

pub type Cast {
  names: Map<Id, Text> = Map(),
  ids: Map<Text, Id> = Map(),  // in the order that the names came up
  women: Deck,
  men: Deck,
}

pub fn Cast.new(edit rng: Rng) -> Cast {
  women = Deck(lore.first_names(:female), edit rng)
  Cast { women, men: Deck(lore.first_names(:male), edit rng) }
}

pub fn Cast.find(self, name: Str) -> Id? { @ids.get(unicode.name_key(name)) }
pub fn Cast.has_name(self, id: Id) -> Bool { @names.has(id) }

pub fn Cast.christen(edit self, id: Id, name: Str) {
  @names[id] = capitalized(name)
  @ids[unicode.name_key(name)] = id
}

// Returns the name that the person had, which is then free for the players to use.
pub fn Cast.forget(edit self, id: Id) -> Text? {
  name = try @names.swap_remove(id)
  @ids.retain((_, named) => named != id)
  name
}

// The name keeps its place in the order.
pub fn Cast.hand_on(edit self, from: Id, to: Id) {
  name = @names.swap_remove(from) else return
  @christen(to, name)
}

// How many names came up before this person's.
pub fn Cast.known_before(self, id: Id) -> Int { @ids.values().find(id) else @ids.size }

pub fn Cast.name(edit self, tree: Tree, id: Id) -> Text {
  if @names.get(id) is some(name) { return name }
  name = @unused_name(tree.people[id].sex else panic("whoever Vi has to name has a sex"))
  @christen(id, name)
  name
}

fn Cast.unused_name(edit self, sex: Sex) -> Text {
  edit deck = if sex == :female { @women } else { @men }
  loop {
    round = deck.dealt / deck.cards.size
    name = deck.deal() + lore.surname(round)
    if not @ids.has(unicode.name_key(name)) { return name }
  }
}

fn capitalized(text: Str) -> Text {
  first = text.char_list().first() else return ""
  "{unicode.title_char(first)}{text[first.utf8_size()..]}"
}

// As in "a, b and c".
pub fn listed(items: [Text], last_joint: Str = " and ") -> Text {
  if items.size < 2 { return items.join("") }
  items[..items.size - 1].join(", ") + last_joint + items[items.size - 1]
}
