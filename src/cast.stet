// What everyone is called. Someone whom Vi invented gets a name when she first speaks of them.
import random { Rng }
import unicode
import ./deck { Deck }
import ./lore
import ./prose { capitalized }
import ./tree { Id, Sex, Tree }

// `order` counts the names that came up before this one.
pub data Name { text: Text, order: Size, is_vis_choice: Bool }

pub type Cast {
  pub readonly names: Map<Id, Name> = Map(),
  ids: Map<Text, Id> = Map(),
  count: Size = 0,              // of all the names that have come up
  mistakes: Set<Text> = Set(),  // the keys of names that have been put right
  women: Deck,
  men: Deck,
}
  // Vi never forgets that a name was put right.
  claim every method {
    every key in old @mistakes { @mistakes.has(key) }
  }

pub fn Cast.new(edit rng: Rng) -> Cast {
  women = Deck(lore.first_names(:female), edit rng)
  Cast { women, men: Deck(lore.first_names(:male), edit rng) }
}

pub fn Cast.find(self, name: Str) -> Id? { @ids.get(unicode.name_key(name)) }
pub fn Cast.has_name(self, id: Id) -> Bool { @names.has(id) }
pub fn Cast.seems(self, id: Id) -> Sex? { lore.seems(try @names.get(id)?.text) }

pub fn Cast.christen(edit self, id: Id, name: Str, is_vis_choice: Bool = false) {
  @give(id, Name { text: capitalized(name), order: @count, is_vis_choice })
  @count += 1
}

fn Cast.give(edit self, id: Id, name: Name) {
  @names[id] = name
  @ids[unicode.name_key(name.text)] = id
}

// Returns the name that the person had, which is then free for the players to use.
pub fn Cast.forget(edit self, id: Id) -> Text? {
  name = try @names.swap_remove(id)
  @ids.retain((_, named) => named != id)
  name.text
}

// The name keeps its place in the order.
pub fn Cast.hand_on(edit self, from: Id, to: Id) {
  name = @names.swap_remove(from) else return
  @give(to, name)
}

// A player's new name for somebody takes the old one's place in the order.
pub fn Cast.put_right(edit self, id: Id, name: Str) {
  claim (old @names).get(id) is some(was)
    and @was_mistake(was.text)
    and @names.get(id) is some(now)
    and now.order == was.order
    and not now.is_vis_choice

  order = @known_before(id)
  mistake = @forget(id) else panic("only somebody with a name can have it put right")
  @mistakes.add(unicode.name_key(mistake))
  @give(id, Name { text: capitalized(name), order, is_vis_choice: false })
}

// Whether a player has ever put this name right. If so, Vi doesn't give it to anybody.
pub fn Cast.was_mistake(self, name: Str) -> Bool { @mistakes.has(unicode.name_key(name)) }

pub fn Cast.is_players_choice(self, id: Id) -> Bool { @names.get(id)?.is_vis_choice == false }

// Gives somebody a name that they had before, in place of any that they have now, unless that would
// go against a player who has put a name right since.
pub fn Cast.restore(edit self, id: Id, name: Name) {
  claim if (old self).was_mistake(name.text) { identical(self, old self) }

  is_taken = @find(name.text) is some(bearer) and @is_players_choice(bearer)
  if is_taken or @was_mistake(name.text) { return }
  _ = @forget(id)
  if @find(name.text) is some(bearer) { _ = @forget(bearer) }
  @give(id, name)
}

// How many names came up before this person's.
pub fn Cast.known_before(self, id: Id) -> Int { @names.get(id)?.order else @count }

// The names that an earlier cast had and this one hasn't, in the order that they came up.
pub fn Cast.lost_since(self, earlier: Cast) -> List<Text> {
  lost = earlier.names.values().filter(name => @find(name.text) is none)
  lost.sorted_by(name => name.order).map(name => copy name.text)
}

pub fn Cast.name(edit self, tree: Tree, id: Id) -> Text {
  // She never thinks of a name that has been put right.
  claim (old self).has_name(id) or not @was_mistake(result)

  if @names.get(id) is some(name) { return name.text }
  name = @unused_name(tree.people[id].sex else panic("whoever Vi has to name has a sex"))
  @christen(id, name, is_vis_choice: true)
  name
}

fn Cast.unused_name(edit self, sex: Sex) -> Text {
  loop {
    edit deck = if sex == :female { @women } else { @men }
    round = deck.round()
    name = deck.deal() + lore.surname(round)
    if not @ids.has(unicode.name_key(name)) and not @was_mistake(name) { return name }
  }
}
