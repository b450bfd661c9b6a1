// Words that Vi deals out to people, such as their quirks or poses. They stay with their person, so
// that the caption agrees with the anecdotes.
import random { Rng }
import ./deck { Deck }
import ./revision { Heirs }
import ./tree { Id }

// `told` is in the order that people got their words.
pub type Stock { deck: Deck, pub readonly told: Map<Id, Text> = Map() }

pub fn Stock.new(take cards: List<Text>, edit rng: Rng) -> Stock {
  Stock { deck: Deck(cards, edit rng) }
}

pub fn Stock.about(edit self, id: Id) -> Text { @told.get_or_insert_by(id, () => @deck.deal()) }
pub fn Stock.give(edit self, id: Id, words: Str) { @told[id] = words }

// With no heir, the words are forgotten.
fn Stock.hand_on(edit self, from: Id, heir: Id?) {
  words = copy @told.get(from) else return
  @told.retain((who, _) => who != from)
  if heir is some(to) { @give(to, words) }
}

// For a remark that has merged people. They have turned out to be one, so the words follow even if
// the name doesn't, but never push out any that the other has already.
pub fn Stock.merge(edit self, became: Map<Id, Id>) {
  for from, to in became {
    @hand_on(from, if @told.has(to) { none } else { to })
  }
}

// For taking back, or a name that's put right. Vi explains nothing then, so the words go just where
// the name went, in place of any that were there, or else are forgotten with it.
pub fn Stock.inherit(edit self, heirs: Heirs) {
  for from, heir in heirs { @hand_on(from, heir) }
}

// Gives people back the words that they had before they were merged as `became` says.
pub fn Stock.restore(edit self, told: Map<Id, Text>, became: Map<Id, Id>, heirs: Heirs) {
  for from, to in became {
    if @told.get(to) == told.get(from) { @hand_on(to, none) }
  }

  @inherit(heirs)
  for id, words in told { @give(id, words) }
}
