// One evening with the photograph: whose turn it is, and what has been said.
import random { Rng }
import unicode
import ./cast { Cast }
import ./facts { Fact, Statement }
import ./family { Family, Verdict, is_fair }
import ./kin { Term }
import ./lore
import ./prose { capitalized }
import ./relation
import ./remark { Relative, Remark, Someone }
import ./remarriage { Finished }
import ./revision { Change, Heirs, Revision }
import ./rewording
import ./scandal
import ./stock { Stock }
import ./suit { suit }
import ./tree { Hints, Id, Person, Sex, Tree }
import ./words

part evening/putting_right, evening/strangers, evening/taking_back, evening/who_is_meant

pub const vi: Id = 0
pub const edna: Id = 1

// Vi's first two, which can't be taken back.
pub const opening_statements = 2

// How a statement was put.
pub data Quote {
  speaker: Id,
  words: Text,
  names: List<(Text, Id)>,  // who had each name in the words, leaving out a description's
  subject: Id,
  is_unnamed: Bool = false,       // the words don't name the subject
  is_newcomer: Bool = false,      // the statement brought its subject in
  description: Text? = none,      // such as "the man with the tuba"
  raises_question: Bool = false,  // Vi then wanted to know whose the subject was
}

pub type Evening {
  pub readonly family: Family,
  pub readonly quotes: List<Quote> = [],  // including those of statements that have been taken back
  pub readonly pictured: List<Id> = [],   // in the order that they were pointed out
  pub readonly players: List<Id>,
  pub poses: Stock,                   // Vi's own words for people
  reworded: Map<Text, Text> = Map(),  // players' descriptions, with the names in them put right
  pub cast: Cast,
  rng: Rng,
  turn: Size = 0,
}
  // A statement is cited by its position, so it gets its quote at once, and neither ever moves.
  claim @quotes.size == @family.statements.size
  claim every method { @quotes.starts_with(old @quotes) }
  claim every method except [strike] { @family.statements.starts_with(old @family.statements) }

// `new_names` are those that the remark brought in, which the cast lacks if it was refused.
pub data Outcome {
  verdict: Verdict,
  subject: Id,
  facts: Statement,
  new_names: Map<Id, Text>,
  revisions: List<Revision> = [],
}

fn newcomer(seems: Sex?) -> Person { Person { sex: seems, seems } }

pub fn is_vi(name: Str) -> Bool { unicode.name_key(name) == unicode.name_key("Vi") }

// Vi is the first player's great-aunt, and she knows one face in the photograph.
pub fn Evening.new(names: [Text], take cast: Cast, take poses: Stock, rng: Rng) -> Evening {
  require not names.is_empty(), not names.any(name => is_vi(name))

  var people = List<Person>(), players = List<Id>()
  for name in ["Vi", "Edna"].map(each => copy each) + names {
    if cast.find(name) is none {
      cast.christen(people.size, name)
      people.push(newcomer(lore.seems(name)))
    }
  }

  for name in names {
    players.push_unique(cast.find(name) else panic("everyone was just named"))
  }

  var evening = Evening { family: Family(people), players, poses, cast, rng }
  great_aunt = Term { kin: :uncle(2), sex: :female }
  evening.declare(
    vi,
    [:related(vi, players[0], [great_aunt])],
    "I am {evening.name(players[0])}'s great-aunt",
    [players[0]],
  )
  evening.declare(edna, [:sex(edna, :female), :pictured(edna)], "that is Edna", [edna])
  evening.poses.give(edna, lore.ednas_pose)
  evening
}

// Whether the tree is as it was, and any new statements are Vi's own. Like all the others, those
// are true in that tree.
pub spec fn only_vi_spoke(before: Evening, after: Evening) -> Bool {
  after.family.tree == before.family.tree
    and after.quotes.starts_with(before.quotes)
    and every at in before.quotes.size..after.quotes.size { after.quotes[at].speaker == vi }
}

// Whether each statement is as it was, or else has gone. Only Vi's later ones, and the one that
// was asked for, may go, and any new one is hers.
pub spec fn only_took_back(before: Evening, after: Evening, asked: Int?) -> Bool {
  after.quotes.starts_with(before.quotes)
    and (every at in before.quotes.size..after.quotes.size { after.quotes[at].speaker == vi })
    and every at, statement in before.family.statements {
      after.family.statements.get(at) is some(now)
        and (now == statement
          or (now.is_empty() and at >= 2 and (at == asked or before.quotes[at].speaker == vi)))
    }
}

// Puts a statement to the family, and keeps its words if it's accepted.
fn Evening.submit(edit self, newcomers: [Person], statement: Statement, quote: Quote) -> Verdict {
  claim if result is :accepted(_) {
    @family.statements == old @family.statements + [statement] and @quotes == old @quotes + [quote]
  } else {
    identical(self, old self)
  }

  verdict = @family.consider(newcomers, statement)
  if verdict is :accepted(_) {
    @quotes.push(quote)
    if statement.has(:pictured(quote.subject)) { @pictured.push_unique(quote.subject) }
  }

  verdict
}

// Makes a statement of Vi's own, which she knows can be true. `named` has the people in its words.
fn Evening.declare(edit self, subject: Id, statement: Statement, wording: Str, named: [Id]) {
  claim if facts.is_true(statement, old @family.tree) { only_vi_spoke(old self, self) }

  quote = Quote { speaker: vi, words: wording, names: named.map(id => (@name(id), id)), subject }
  if @submit([], statement, quote) is not :accepted(_) { panic("Vi contradicted herself") }
}

pub fn Evening.name(edit self, id: Id) -> Text { @cast.name(@family.tree, id) }
pub fn Evening.speaker(self) -> Id { @players[@turn] }
pub fn Evening.pass(edit self) { @turn = (@turn + 1) % @players.size }

pub fn Evening.give_turn(edit self, player: Id) {
  @turn = @players.find(player) else panic("only players have turns")
}

pub fn Evening.is_in_the_room(self, id: Id) -> Bool { id == vi or @players.has(id) }

// Whether there's a statement at this position that hasn't been taken back.
pub fn Evening.stands(self, at: Int) -> Bool {
  @family.statements.get(at) is some(statement) and not statement.is_empty()
}

pub fn Evening.standing(self) -> List<Int> {
  List.filled_by(@quotes.size, at => at).filter(at => @stands(at))
}

// Whether a statement names the person. Anyone else in the tree is Vi's own idea.
pub fn Evening.is_on_record(self, id: Id) -> Bool {
  @family.statements.any(each => mentions(each, id))
}

fn Evening.is_invention(self, id: Id) -> Bool { not @is_in_the_room(id) and not @is_on_record(id) }

fn mentions(statement: Statement, id: Id) -> Bool { statement.any(fact => fact.people().has(id)) }

// An accepted remark is the latest statement, under its speaker's name and in their words.
spec fn Evening.has_written_down(self, outcome: Outcome, speaker: Id, wording: Str) -> Bool {
  if outcome.verdict is not :accepted(_) { return true }
  @family.statements.last() == outcome.facts
    and @quotes.last() is some(quote)
    and quote.speaker == speaker
    and quote.words == wording
}

// Puts the speaker's remark to the family, which ends their turn.
pub fn Evening.hear(edit self, remark: Remark, wording: Str) -> Outcome {
  claim if succeeds { @has_written_down(result, old @speaker(), wording) }

  // If a remark doesn't say whom it's about, what's cited has to rule it out for everybody.
  claim if succeeds {
    is_fair(
      result.verdict,
      @family.statements,
      result.facts,
      if (old self).is_about_a_stranger(remark) { result.subject } else { none },
    )
  }

  claim if succeeds and result.verdict is not :accepted(_) { only_vi_spoke(old self, self) }
  claim if succeeds { @turn == (old @turn + 1) % @players.size } else { identical(self, old self) }

  outcome = if @is_about_a_stranger(remark) {
    @place_stranger(remark, wording)
  } else {
    @put(remark, @propose(remark, @known_subject(remark)), wording)
  }

  @pass()
  outcome
}

fn Evening.put(edit self, remark: Remark, take proposal: Proposal, wording: Str) -> Outcome {
  claim result.subject == old proposal.subject and result.facts == old proposal.facts
  claim @has_written_down(result, old @speaker(), wording)
  claim if result.verdict is not :accepted(_) { only_vi_spoke(old self, self) }

  known = proposal.known
  for id in proposal.facts.flat_map(fact => fact.people()) { @put_on_record(id) }
  if known is none and remark.subject is none { @choose_strangers_sex(edit proposal) }

  before = copy @family.tree
  subject = proposal.subject
  quote = Quote {
    speaker: @speaker(),
    words: wording,
    names: @names_in(remark, proposal),
    subject,
    is_unnamed: remark.subject is none | some(:recent(_)),
    is_newcomer: not before.has(subject),
    description: remark.description,
    raises_question: known is none and not remark.is_related(),
  }

  verdict = @submit(proposal.newcomers, proposal.facts, quote)
  new_names = Map.of_pairs(proposal.names.values())
  var outcome = Outcome { verdict, subject, facts: proposal.facts, new_names }
  :accepted(became) = verdict else return outcome

  for id, name in new_names { @cast.christen(id, name) }
  outcome.revisions = @revise(Change { before, after: @family.tree, became })
  outcome
}

// Once a player builds on one of Vi's inventions, that person has to stay who Vi said they were. So
// she makes a statement of it.
fn Evening.put_on_record(edit self, id: Id) {
  claim only_vi_spoke(old self, self)

  if not @family.tree.has(id) or not @is_invention(id) { return }
  anchor = relation.nearest(@family.tree, id, other => @is_on_record(other))?.end()
    else panic("an invented person is related to someone on record")
  route = relation.nearest(@family.tree, anchor, other => other == id)
    else panic("a route leads both ways")
  chain = relation.chain_of(@family.tree, route)
  sex = @family.tree.people[id].sex else panic("an invented person has a sex")
  wording = "{@name(id)} is {@name(anchor)}'s {words.spell_chain(chain)}"
  statement: Statement = [:related(id, anchor, chain), :sex(id, sex)]
  if not facts.is_true(statement, @family.tree) { panic("Vi misread her own tree") }
  @declare(id, statement, wording, [id, anchor])
}

// Brings the names up to date after a remark, and returns what Vi has to own up to.
fn Evening.revise(edit self, change: Change) -> List<Revision> {
  inventions = change.before.everyone().filter(id => @cast.has_name(id) and @is_invention(id))
  handover = change.hand_on_names(edit @cast, inventions)
  handover.revisions + change.broken_ties(@cast)
}

// Brings the names and poses up to date, without a word, after taking back or a new name. Whoever
// is now an invention keeps a name only if Vi chose it, and it still suits them.
fn Evening.let_go(edit self, change: Change) -> Heirs {
  inventions = change.before.everyone().filter(id => @is_invention(id))
  for id in inventions {
    name = @cast.names.get(id) else continue
    if not name.is_vis_choice or @cast.seems(id) != change.before.people[id].sex {
      _ = @cast.forget(id)
    }
  }

  heirs = change.hand_on_names(edit @cast, inventions).heirs
  @poses.inherit(heirs)
  heirs
}

// The sex that each of these people's names suggests.
fn Evening.hints(self, ids: [Id]) -> Hints { Map.of(ids, id => (id, @cast.seems(id))) }
