// Vi's way of speaking about the tree, and her memory of the stories that she has told.
import random
import ./cast { Cast, Name }
import ./deck { Deck }
import ./evening { Evening, vi }
import ./facts { Statement }
import ./kin { Move, Route, Term }
import ./lore
import ./prose { listed }
import ./relation
import ./revision { Change, Heirs }
import ./scandal { Scandal }
import ./stock { Stock }
import ./tree { Id, Tree }
import ./words

// Vi's guesses before a remark, with the names and stories of those whom it disturbed.
pub type Guesses {
  pub readonly own_statements: List<(Int, Statement)>,  // those of Vi's that stood, by position
  tree: Tree,
  names: Map<Id, Name>,
  quirks: Map<Id, Text>,
  excuses: Map<Id, Text>,
  became: Map<Id, Id> = Map(),
}

// The poses are in the evening, since players can pick people out by them.
pub type Teller { pub evening: Evening, quirks: Stock, excuses: Stock, stories: Deck }

// What a seed gives depends on the order in which the decks are shuffled here.
pub fn Teller.new(players: [Text], seed: Int) -> Teller {
  var rng = random.new(seed)
  cast = Cast(edit rng)
  var shuffler = random.new(rng.next())
  quirks = Stock(lore.quirks(), edit shuffler)
  excuses = Stock(lore.excuses(), edit shuffler)
  poses = Stock(lore.poses(), edit shuffler)
  stories = Deck(lore.stories(), edit shuffler)
  Teller { evening: Evening(players, cast, poses, rng), quirks, excuses, stories }
}

pub fn Teller.name(edit self, id: Id) -> Text { @evening.name(id) }
pub fn Teller.names(edit self, ids: [Id]) -> Text { listed(ids.map(id => @name(id))) }

// How to pick someone out in the picture.
pub fn Teller.pose(edit self, id: Id) -> Text {
  if @evening.description(id) is some(description) { return description }
  @evening.poses.about(id)
}

// What has been said of someone, to follow "who".
pub fn Teller.reputation(self, id: Id) -> Text? { @excuses.told.get(id) else @quirks.told.get(id) }

// After a remark. No pose has to move, since nobody in the picture is ever merged away.
pub fn Teller.merge(edit self, became: Map<Id, Id>) {
  @quirks.merge(became)
  @excuses.merge(became)
}

// After taking back, or a name that's put right. The evening has already seen to the poses.
pub fn Teller.inherit(edit self, heirs: Heirs) {
  @quirks.inherit(heirs)
  @excuses.inherit(heirs)
}

pub fn Teller.guesses(self) -> Guesses {
  own = @evening.standing().filter(at => @evening.quotes[at].speaker == vi)
  Guesses {
    own_statements: own.map(at => (at, copy @evening.family.statements[at])),
    tree: @evening.family.tree,
    names: @evening.cast.names,
    quirks: @quirks.told,
    excuses: @excuses.told,
  }
}

// Keeps just what it takes to undo a remark that has been accepted since.
pub fn Guesses.changed_by(take self, after: Tree, became: Map<Id, Id>) -> Guesses {
  change = Change { before: @tree, after, became }
  Guesses { ..@about(id => change.disturbs(id)), became }
}

// Keeps the names and stories of just these people.
fn Guesses.about(take self, is_kept: fn(Id) -> Bool) -> Guesses {
  @names.retain((id, _) => is_kept(id))
  @quirks.retain((id, _) => is_kept(id))
  @excuses.retain((id, _) => is_kept(id))
  self
}

// Goes back to the guesses from before a remark that has been struck. Whoever stays also keeps a
// name or a story that Vi has given them since. `struck` has those of her own statements that the
// guesses had to fit, and that have gone.
pub fn Teller.restore(edit self, guesses: Guesses, struck: [Statement]) {
  // Whoever took over an invention's name gives it back, and a newcomer gives back their place.
  var back = Map<Id, Id>()
  for from, to in guesses.became {
    took_name = guesses.names.has(from) and not guesses.names.has(to)
    if took_name or not (guesses.tree.has(to) or back.has(to)) { back[to] = from }
  }

  // A name that has been put right since may rule some of them out.
  fitted = @evening.up_to_date(guesses.tree, struck)
  change = Change { before: guesses.tree, after: fitted.tree, became: fitted.became }
  kept = guesses.about(id => not change.disturbs(id))

  heirs = @evening.revert(fitted.tree, back)
  for id, name in kept.names { @evening.cast.restore(id, name) }
  @quirks.restore(kept.quirks, guesses.became, heirs)
  @excuses.restore(kept.excuses, guesses.became, heirs)
}

// For the end of a sentence. Someone who has never been mentioned gets a quirk along with a name.
fn Teller.introduce(edit self, id: Id) -> Text {
  if @evening.cast.has_name(id) { @name(id) } else { "{@name(id)}, who {@quirks.about(id)}" }
}

pub fn Teller.story(edit self, a: Id, b: Id) -> Text {
  (first, second) = (@name(a), @name(b))
  @stories.deal().replace("<A>", first).replace("<B>", second)
}

// As in "half brother and second cousin". It's none if they aren't related.
pub fn relation_words(tree: Tree, subject: Id, anchor: Id) -> Text? {
  chains = relation.relations(tree, subject, anchor)
  if chains.is_empty() { none } else { listed(chains.map(chain => words.spell_chain(chain))) }
}

pub fn Teller.possessive(edit self, id: Id) -> Text {
  if id == vi { "my" } else { "{@name(id)}'s" }
}

fn Teller.word(self, kin: kin.Kin, id: Id) -> Text {
  words.spell(Term { kin, sex: @evening.family.tree.people[id].sex })
}

fn Teller.other_parent(self, child: Id, parent: Id) -> Id {
  @evening.family.tree.parents(child).first_where(id => id != parent)
    else panic("a child has two parents")
}

// A sentence for each move, from one end of a relationship to the other.
pub fn Teller.trace(edit self, routes: [Route]) -> List<Text> {
  var sentences = List<Text>()
  for number, route in routes {
    is_another_way = number > 0 and route.start() == routes[number - 1].start()
    for at, move in route.moves {
      sentence = @tell_move(route.people[at], move, route.people[at + 1], route.moves.size == 1)
      sentences.push(if is_another_way and at == 0 { "Then again, {sentence}" } else { sentence })
    }
  }

  sentences
}

fn Teller.tell_move(edit self, from: Id, move: Move, to: Id, is_whole_route: Bool) -> Text {
  known = @name(from)
  parents = @evening.family.tree.parents(from)
  match move {
    :parent if is_whole_route =>
      "{known} was born to {@name(to)} and {@introduce(@other_parent(from, to))}."
    :parent => "{known}'s {@word(:ancestor(1), to)} was {@introduce(to)}."
    :sibling if is_whole_route =>
      "{known} and {@name(to)} were both born to {@name(parents[0])} and {@introduce(parents[1])}."
    :sibling => "{known} had a {@word(:sibling, to)}, {@introduce(to)}."
    :half_sibling => {
      shared = parents.first_where(id => @evening.family.tree.is_parent(id, to))
        else panic("half siblings share a parent")
      "{known}'s {@word(:ancestor(1), shared)} was {@introduce(shared)}. {@name(shared)} had {known} with {@name(@other_parent(from, shared))}, and {@name(to)} with {@name(@other_parent(to, shared))}."
    }
    :child | :other_child =>
      "{known} married {@name(@other_parent(to, from))}, and along came {@introduce(to)}."
    :spouse => "{known} married {@introduce(to)}."
    :other_spouse => "{known} also married {@introduce(to)}."
  }
}

// As in "Maud married twice".
pub fn Teller.admit(edit self, scandal: Scandal) -> Text {
  match scandal {
    :remarried(person, marriages) => "{@name(person)} married {words.times(marriages)}"
    :cousins_married(a, b, is_distant) =>
      "{@names([a, b])} were {if is_distant { "distant " } else { "" }}cousins as well as married"
    :married_two_generations(person, elder, younger) =>
      "{@name(person)} married two generations of one family, in {@names([elder, younger])}"
  }
}

pub fn Teller.excuse(edit self, scandal: Scandal) -> Text {
  match scandal {
    :remarried(person, _) => {
      spouses = @evening.family.tree.spouses(person)

      // Blame someone who has left before, or else whoever is least likely to be missed.
      absent = spouses.min_by(id => (not @excuses.told.has(id), @evening.is_on_record(id)))
        else panic("they married twice")
      "it was perfectly proper, as {@name(absent)} {@excuses.about(absent)}"
    }
    :cousins_married(_, _, _) => "it was a small village, and it kept the spoons in the family"
    :married_two_generations(_, _, _) => "the vicar looked it up twice, and then had to lie down"
  }
}
