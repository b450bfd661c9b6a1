// One evening with the photograph: whose turn it is, what has been said, and who is who.
import random { Rng }
import unicode
import ./cast { Cast }
import ./facts { Fact, Statement }
import ./family { Family, Verdict, is_fair }
import ./kin { Term }
import ./lore
import ./prose { capitalized }
import ./relation
import ./remark { Relative, Remark, Someone }
import ./remarriage { Finished }
import ./revision { Change, Heirs, Revision }
import ./rewording
import ./scandal
import ./stock { Stock }
import ./suit { suit }
import ./tree { Hints, Id, Person, Sex, Tree }
import ./words

pub const vi: Id = 0
pub const edna: Id = 1

// Vi's first two, which can't be taken back.
pub const opening_statements = 2

// How a statement was put.
pub data Quote {
  speaker: Id,
  words: Text,
  names: List<(Text, Id)>,  // who had each name in the words, leaving out a description's
  subject: Id,
  is_unnamed: Bool = false,       // the words don't name the subject
  is_newcomer: Bool = false,      // the statement brought its subject in
  description: Text? = none,      // such as "the man with the tuba"
  raises_question: Bool = false,  // Vi then wanted to know whose the subject was
}

pub type Evening {
  pub readonly family: Family,
  pub readonly quotes: List<Quote> = [],  // including those of statements that have been taken back
  pub readonly pictured: List<Id> = [],   // in the order that they were pointed out
  pub readonly players: List<Id>,
  pub poses: Stock,                   // Vi's own words for people
  reworded: Map<Text, Text> = Map(),  // players' descriptions, with the names in them put right
  pub cast: Cast,
  rng: Rng,
  turn: Size = 0,
}
  // A statement is cited by its position, so it gets its quote at once, and neither ever moves.
  claim @quotes.size == @family.statements.size
  claim every method { @quotes.starts_with(old @quotes) }
  claim every method except [strike] { @family.statements.starts_with(old @family.statements) }

// A remark has "his", say, and no man has been spoken of.
pub data NoSuchPronoun {}

// `new_names` are those that the remark brought in, which the cast lacks if it was refused.
pub data Outcome {
  verdict: Verdict,
  subject: Id,
  facts: Statement,
  new_names: Map<Id, Text>,
  revisions: List<Revision> = [],
}

fn newcomer(seems: Sex?) -> Person { Person { sex: seems, seems } }

pub fn is_vi(name: Str) -> Bool { unicode.name_key(name) == unicode.name_key("Vi") }

// Vi is the first player's great-aunt, and she knows one face in the photograph.
pub fn Evening.new(names: [Text], take cast: Cast, take poses: Stock, rng: Rng) -> Evening {
  require not names.is_empty(), not names.any(name => is_vi(name))

  var people = List<Person>(), players = List<Id>()
  for name in ["Vi", "Edna"].map(each => copy each) + names {
    if cast.find(name) is none {
      cast.christen(people.size, name)
      people.push(newcomer(lore.seems(name)))
    }
  }

  for name in names {
    players.push_unique(cast.find(name) else panic("everyone was just named"))
  }

  var evening = Evening { family: Family(people), players, poses, cast, rng }
  great_aunt = Term { kin: :uncle(2), sex: :female }
  evening.declare(
    vi,
    [:related(vi, players[0], [great_aunt])],
    "I am {evening.name(players[0])}'s great-aunt",
    [players[0]],
  )
  evening.declare(edna, [:sex(edna, :female), :pictured(edna)], "that is Edna", [edna])
  evening.poses.give(edna, lore.ednas_pose)
  evening
}

// Whether the tree is as it was, and any new statements are Vi's own. Like all the others, those
// are true in that tree.
pub spec fn only_vi_spoke(before: Evening, after: Evening) -> Bool {
  after.family.tree == before.family.tree
    and after.quotes.starts_with(before.quotes)
    and every at in before.quotes.size..after.quotes.size { after.quotes[at].speaker == vi }
}

// Whether each statement is as it was, or else has gone. Only Vi's later ones, and the one that
// was asked for, may go, and any new one is hers.
pub spec fn only_took_back(before: Evening, after: Evening, asked: Int?) -> Bool {
  after.quotes.starts_with(before.quotes)
    and (every at in before.quotes.size..after.quotes.size { after.quotes[at].speaker == vi })
    and every at, statement in before.family.statements {
      after.family.statements.get(at) is some(now)
        and (now == statement
          or (now.is_empty() and at >= 2 and (at == asked or before.quotes[at].speaker == vi)))
    }
}

// Puts a statement to the family, and keeps its words if it's accepted.
fn Evening.submit(edit self, newcomers: [Person], statement: Statement, quote: Quote) -> Verdict {
  claim if result is :accepted(_) {
    @family.statements == old @family.statements + [statement] and @quotes == old @quotes + [quote]
  } else {
    identical(self, old self)
  }

  verdict = @family.consider(newcomers, statement)
  if verdict is :accepted(_) {
    @quotes.push(quote)
    if statement.has(:pictured(quote.subject)) { @pictured.push_unique(quote.subject) }
  }

  verdict
}

// Makes a statement of Vi's own, which she knows can be true. `named` has the people in its words.
fn Evening.declare(edit self, subject: Id, statement: Statement, wording: Str, named: [Id]) {
  claim if facts.is_true(statement, old @family.tree) { only_vi_spoke(old self, self) }

  quote = Quote { speaker: vi, words: wording, names: named.map(id => (@name(id), id)), subject }
  if @submit([], statement, quote) is not :accepted(_) { panic("Vi contradicted herself") }
}

pub fn Evening.name(edit self, id: Id) -> Text { @cast.name(@family.tree, id) }
pub fn Evening.speaker(self) -> Id { @players[@turn] }
pub fn Evening.pass(edit self) { @turn = (@turn + 1) % @players.size }

pub fn Evening.give_turn(edit self, player: Id) {
  @turn = @players.find(player) else panic("only players have turns")
}

pub fn Evening.is_in_the_room(self, id: Id) -> Bool { id == vi or @players.has(id) }

// Whether there's a statement at this position that hasn't been taken back.
pub fn Evening.stands(self, at: Int) -> Bool {
  @family.statements.get(at) is some(statement) and not statement.is_empty()
}

pub fn Evening.standing(self) -> List<Int> {
  List.filled_by(@quotes.size, at => at).filter(at => @stands(at))
}

// Whether a statement names the person. Anyone else in the tree is Vi's own idea.
pub fn Evening.is_on_record(self, id: Id) -> Bool {
  @family.statements.any(each => mentions(each, id))
}

fn mentions(statement: Statement, id: Id) -> Bool { statement.any(fact => fact.people().has(id)) }

fn Evening.could_be(self, id: Id, sex: Sex) -> Bool {
  @family.tree.people[id].sex != sex.opposite()
}

// The players' standing statements, which pronouns, descriptions and Vi's question go by.
fn Evening.remarks(self) -> List<read Quote> {
  var remarks = List<read Quote>()
  for at, quote in @quotes {
    if quote.speaker != vi and @stands(at) { remarks.push(quote) }
  }

  remarks
}

// The latest subject, if Vi wants to know whose they were.
pub fn Evening.asked_about(self) -> Id? {
  latest = try @remarks().last()
  if latest.raises_question { latest.subject } else { none }
}

// The latest words that a player has used for somebody.
pub fn Evening.description(self, id: Id) -> Text? {
  latest = try @remarks().last_where(quote => quote.subject == id and quote.description is not none)
  @as_put_right(try latest.description)
}

fn Evening.descriptions(self) -> Set<Text> {
  Set.of(@remarks().filter_map(quote => quote.description))
}

fn Evening.as_put_right(self, description: Str) -> Text {
  @reworded.get(description) else description
}

// Whether "she", "he" or either would fit the person whom Vi has asked about.
pub fn Evening.awaited_sexes(self) -> List<Sex> {
  id = @asked_about() else return []
  Sex.all.filter(sex => @could_be(id, sex))
}

// The subjects so far, for "her" and "him".
fn Evening.recent(self) -> List<Id> { [edna] + @remarks().map(quote => quote.subject) }

// It's none for a name that Vi hasn't heard.
pub fn Evening.identify(self, someone: Someone) -> Id? {
  match someone {
    :me => @speaker()
    :vi => vi
    :named(name) => @cast.find(name)
    :recent(some(sex)) | :subject_or_recent(sex) => @recent().last_where(id => @could_be(id, sex))
      else fail NoSuchPronoun {}
    :recent(none) | :subject => @recent().last() else fail NoSuchPronoun {}
  }
}

// A remark as facts. Its newcomers only join the family if it's accepted.
type Proposal {
  known: Id?,  // the subject, unless Vi takes them for somebody new
  subject: Id = 0,
  facts: Statement = [],
  newcomers: List<Person> = [],
  names: Map<Text, (Id, Text)> = Map(),
}

// The same proposal, once its stranger has turned out to be `who`.
fn Proposal.about(self, who: Id) -> Proposal {
  facts = @facts.map(fact => fact.recast(@subject, who))
  Proposal { ..self, known: who, subject: who, facts }
}

fn Evening.admit(self, edit proposal: Proposal, seems: Sex?) -> Id {
  proposal.newcomers.push(newcomer(seems))
  @family.tree.people.size + proposal.newcomers.size - 1
}

fn Evening.id_of(self, edit proposal: Proposal, someone: Someone) -> Id {
  if someone is :subject { return proposal.subject }
  if @identify(someone) is some(id) { return id }
  :named(name) = someone else panic("only a name can be unknown")
  key = unicode.name_key(name)
  if proposal.names.get(key) is some((id, _)) { return id }
  id = @admit(edit proposal, lore.seems(name))
  proposal.names[key] = (id, name)
  id
}

// It's none for a stranger, or a name that Vi hasn't heard.
fn Evening.known_subject(self, remark: Remark) -> Id? {
  if remark.subject is some(someone) { @identify(someone) } else { @described(remark) }
}

// Rose married her own cousin, but Joe married some earlier woman's. It's the same whoever a
// stranger turns out to be.
fn Evening.anchor_of(self, remark: Remark, relative: Relative) -> Someone {
  :subject_or_recent(sex) = relative.anchor else return relative.anchor
  taken_for = match @known_subject(remark) {
    some(id) => remark.stated_sex() else @family.tree.people[id].sex
    none => remark.apparent_sex()
  }

  if taken_for == sex.opposite() { :recent(sex) } else { :subject }
}

fn Evening.propose(self, remark: Remark, known: Id?) -> Proposal {
  var proposal = Proposal { known }
  subject = match (known, remark.subject) {
    (some(id), _) => id
    (none, some(someone)) => @id_of(edit proposal, someone)
    (none, none) => @admit(edit proposal, none)
  }

  proposal.subject = subject
  if known is none or remark.is_pointed_at { proposal.facts.push(:pictured(subject)) }
  for each in remark.traits {
    fact: Fact = match each {
      :relative(relative) =>
        :related(subject, @id_of(edit proposal, @anchor_of(remark, relative)), relative.chain)
      :sex(sex) => :sex(subject, sex)
      :sex_of(other, sex) => :sex(@id_of(edit proposal, other), sex)
      :seniority(:elder, other) => :older(subject, @id_of(edit proposal, other))
      :seniority(:younger, other) => :older(@id_of(edit proposal, other), subject)
      :seniority(:twin, other) => :same_age(subject, @id_of(edit proposal, other))
      :born(year) => :born(subject, year)
      :aged(years) => :aged(subject, years)
    }

    proposal.facts.push(fact)
  }

  proposal
}

// Each name in a remark, once, as Vi spells it and with whoever has it.
fn Evening.names_in(self, remark: Remark, proposal: Proposal) -> List<(Text, Id)> {
  var names = List<(Text, Id)>()
  for typed in remark.names() {
    (id, name) = proposal.names.get(unicode.name_key(typed)) else {
      known = @cast.find(typed) else panic("a name that isn't new is known")
      (known, copy @cast.names[known].text)
    }

    names.push_unique((capitalized(name), id))
  }

  names
}

// Vi will have to think of a name, which has to go on suiting the stranger. So she tries them in
// the tree first, to see whether they had better be a man or a woman.
fn Evening.choose_strangers_sex(edit self, edit proposal: Proposal) {
  var trial = copy @family
  _ = trial.consider(proposal.newcomers, proposal.facts)
  needed = trial.tree.people.get(proposal.subject)?.sex
  sex = needed else Sex.all[@rng.below(2)]
  proposal.newcomers[0] = newcomer(sex)
  if needed is not none or trial.tree.spouses(proposal.subject).is_empty() { return }

  // A sex that's picked at random shouldn't be all that makes a same-sex marriage.
  var retrial = copy @family
  _ = retrial.consider(proposal.newcomers, proposal.facts)
  if retrial.tree.same_sex_marriages().size > trial.tree.same_sex_marriages().size {
    proposal.newcomers[0] = newcomer(sex.opposite())
  }
}

fn Evening.is_invention(self, id: Id) -> Bool { not @is_in_the_room(id) and not @is_on_record(id) }

fn Evening.revise(edit self, change: Change) -> List<Revision> {
  inventions = change.before.everyone().filter(id => @cast.has_name(id) and @is_invention(id))
  handover = change.hand_on_names(edit @cast, inventions)
  handover.revisions + change.broken_ties(@cast)
}

// Once a player builds on one of Vi's inventions, that person has to stay who Vi said they were. So
// she makes a statement of it.
fn Evening.put_on_record(edit self, id: Id) {
  claim only_vi_spoke(old self, self)

  if not @family.tree.has(id) or not @is_invention(id) { return }
  anchor = relation.nearest(@family.tree, id, other => @is_on_record(other))?.end()
    else panic("an invented person is related to someone on record")
  route = relation.nearest(@family.tree, anchor, other => other == id)
    else panic("a route leads both ways")
  chain = relation.chain_of(@family.tree, route)
  sex = @family.tree.people[id].sex else panic("an invented person has a sex")
  wording = "{@name(id)} is {@name(anchor)}'s {words.spell_chain(chain)}"
  statement: Statement = [:related(id, anchor, chain), :sex(id, sex)]
  if not facts.is_true(statement, @family.tree) { panic("Vi misread her own tree") }
  @declare(id, statement, wording, [id, anchor])
}

// The people on record who are already related as a stranger is said to be: those who haven't been
// seen, and then those who have.
fn Evening.lookalikes(self, remark: Remark) -> (List<Proposal>, List<Proposal>) {
  var unseen = List<Proposal>(), seen = List<Proposal>()
  if not remark.is_related() { return (unseen, seen) }
  for id in 0..@family.tree.people.size {
    proposal = @propose(remark, id)
    ties = proposal.facts.filter(fact => fact is :related(_, _, _))
    if not @is_on_record(id) or not facts.is_true(ties, @family.tree) { continue }
    if @pictured.has(id) or @is_in_the_room(id) {
      seen.push(proposal)
    } else {
      unseen.push(proposal)
    }
  }

  (unseen, seen)
}

// Whoever a player has described in these words before, or else Vi has.
fn Evening.described(self, remark: Remark) -> Id? {
  given = try remark.description
  for quote in @remarks() {
    used = quote.description else continue
    if unicode.equals_no_case(given, used) or unicode.equals_no_case(given, @as_put_right(used)) {
      return quote.subject
    }
  }

  pose = try remark.pose
  @poses.told.keys().last_where(id => {
    @poses.told.get(id) == pose.words
      and @pictured.has(id)
      and (pose.sex.map(sex => @could_be(id, sex)) else true)
  })
}

pub fn Evening.is_about_a_stranger(self, remark: Remark) -> Bool {
  remark.subject is none and @described(remark) is none
}

// An accepted remark is the latest statement, under its speaker's name and in their words.
spec fn Evening.has_written_down(self, outcome: Outcome, speaker: Id, wording: Str) -> Bool {
  if outcome.verdict is not :accepted(_) { return true }
  @family.statements.last() == outcome.facts
    and @quotes.last() is some(quote)
    and quote.speaker == speaker
    and quote.words == wording
}

// Puts the speaker's remark to the family, which ends their turn.
pub fn Evening.hear(edit self, remark: Remark, wording: Str) -> Outcome {
  claim if succeeds { @has_written_down(result, old @speaker(), wording) }

  // If a remark doesn't say whom it's about, what's cited has to rule it out for everybody.
  claim if succeeds {
    is_fair(
      result.verdict,
      @family.statements,
      result.facts,
      if (old self).is_about_a_stranger(remark) { result.subject } else { none },
    )
  }

  claim if succeeds and result.verdict is not :accepted(_) { only_vi_spoke(old self, self) }
  claim if succeeds { @turn == (old @turn + 1) % @players.size } else { identical(self, old self) }

  outcome = if @is_about_a_stranger(remark) {
    @place_stranger(remark, wording)
  } else {
    @put(remark, @propose(remark, @known_subject(remark)), wording)
  }

  @pass()
  outcome
}

// A stranger is whoever is likeliest, unless that goes against somebody's name or adds scandal, and
// needn't. Rose isn't made Tom's father just so that "Tom's mother" can be a new face, and nor does
// she marry twice so that "Tom's father" can.
fn Evening.place_stranger(edit self, remark: Remark, wording: Str) -> Outcome {
  claim if succeeds { @has_written_down(result, old @speaker(), wording) }
  claim if succeeds {
    @turn == old @turn and @players == old @players
  } else {
    identical(self, old self)
  }

  claim if succeeds {
    is_fair(result.verdict, @family.statements, result.facts, result.subject)
  }

  claim if succeeds and result.verdict is not :accepted(_) { only_vi_spoke(old self, self) }

  before = copy self
  var outcome = @place_likeliest(remark, wording)

  misnamed = before.family.tree.misnamed()
  if @family.tree.misnamed() > misnamed {
    suspects = before.suspects(remark)
    found = before.try_each(remark, suspects, wording, tree => tree.misnamed() <= misnamed)
    if found is some(trial) {
      self = trial.evening
      outcome = trial.outcome
    }
  }

  scandal_before = scandal.total(before.family.tree)
  if remark.description is none and scandal.total(@family.tree) > scandal_before {
    (_, seen) = before.lookalikes(remark)
    faces = seen.sorted_by(proposal => before.cast.known_before(proposal.subject))
    found = before.try_each(remark, faces, wording, tree => {
      scandal.total(tree) <= scandal_before and tree.misnamed() <= @family.tree.misnamed()
    })

    if found is some(trial) {
      self = trial.evening
      outcome = trial.outcome
    }
  }

  outcome
}

// A copy of the evening, in which a proposal has been accepted.
type Trial { evening: Evening, outcome: Outcome }

// Returns the trial of the first proposal that's accepted and leaves a good tree.
fn Evening.try_each(
  self,
  remark: Remark,
  proposals: [Proposal],
  wording: Str,
  is_good: fn(Tree) -> Bool,
) -> Trial? {
  for proposal in proposals {
    var evening = copy self
    outcome = evening.put(remark, proposal, wording)
    if outcome.verdict is :accepted(_) and is_good(evening.family.tree) {
      return Trial { evening, outcome }
    }
  }

  none
}

// The people whom a stranger might be without going against anybody's name.
fn Evening.suspects(self, remark: Remark) -> List<Proposal> {
  stranger = @propose(remark, none)
  (unseen, seen) = @lookalikes(remark)
  var suspects = unseen + [stranger] + seen, as_named = copy stranger.facts
  for id, person in @family.tree.people + stranger.newcomers {
    if person.seems is some(sex) and person.sex == sex { as_named.push(:sex(id, sex)) }
  }

  if @family.identify(stranger.newcomers, as_named, stranger.subject) is :could_be(who)
      and who != stranger.subject {
    suspects.push(stranger.about(who))
  }

  suspects
}

// Tries everyone whom a stranger could be, the likeliest first. A face that has been pointed out
// before is for when there's no room for another, as with "Edna's mother".
fn Evening.place_likeliest(edit self, remark: Remark, wording: Str) -> Outcome {
  claim if succeeds { @has_written_down(result, old @speaker(), wording) }
  claim if succeeds {
    @turn == old @turn and @players == old @players
  } else {
    identical(self, old self)
  }

  claim if succeeds {
    is_fair(result.verdict, @family.statements, result.facts, result.subject)
  }

  claim if succeeds and result.verdict is not :accepted(_) { only_vi_spoke(old self, self) }

  // Every pronoun is looked up before anything changes.
  stranger = @propose(remark, none)
  (unseen, seen) = @lookalikes(remark)

  if @put_any(remark, unseen, wording) is some(accepted) { return accepted }
  outcome = @put(remark, stranger, wording)
  if outcome.verdict is :accepted(_) { return outcome }
  if @put_any(remark, seen, wording) is some(accepted) { return accepted }
  if outcome.verdict is :baffled(_) { return outcome }

  // That only shows that they're nobody new, and nobody who fits Vi's present guesses.
  match @family.identify(stranger.newcomers, stranger.facts, stranger.subject) {
    :nobody(verdict) => Outcome { ..outcome, verdict }
    :could_be(who) => {
      found = @put(remark, stranger.about(who), wording)
      if found.verdict is :refused(_) {
        panic("the stranger could be this person, and then couldn't")
      }

      found
    }
  }
}

// Returns the outcome of the first proposal that's accepted.
fn Evening.put_any(edit self, remark: Remark, proposals: [Proposal], wording: Str) -> Outcome? {
  claim if result is some(outcome) {
    outcome.verdict is :accepted(_)
  } else {
    only_vi_spoke(old self, self)
  }

  for proposal in proposals {
    outcome = @put(remark, proposal, wording)
    if outcome.verdict is :accepted(_) { return outcome }
  }

  none
}

fn Evening.put(edit self, remark: Remark, take proposal: Proposal, wording: Str) -> Outcome {
  claim result.subject == old proposal.subject and result.facts == old proposal.facts
  claim @has_written_down(result, old @speaker(), wording)
  claim if result.verdict is not :accepted(_) { only_vi_spoke(old self, self) }

  known = proposal.known
  for id in proposal.facts.flat_map(fact => fact.people()) { @put_on_record(id) }
  if known is none and remark.subject is none { @choose_strangers_sex(edit proposal) }

  before = copy @family.tree
  subject = proposal.subject
  quote = Quote {
    speaker: @speaker(),
    words: wording,
    names: @names_in(remark, proposal),
    subject,
    is_unnamed: remark.subject is none | some(:recent(_)),
    is_newcomer: not before.has(subject),
    description: remark.description,
    raises_question: known is none and not remark.is_related(),
  }

  verdict = @submit(proposal.newcomers, proposal.facts, quote)
  new_names = Map.of_pairs(proposal.names.values())
  var outcome = Outcome { verdict, subject, facts: proposal.facts, new_names }
  :accepted(became) = verdict else return outcome

  for id, name in new_names { @cast.christen(id, name) }
  outcome.revisions = @revise(Change { before, after: @family.tree, became })
  outcome
}

// Takes back a statement, and those of Vi's that were only there for it. Returns their positions,
// in order. The tree is then due to be refitted.
pub fn Evening.strike(edit self, at: Int) -> List<Int> {
  require at >= opening_statements, @stands(at)
  claim only_took_back(old self, self, at) and not @stands(at)

  var gone = List<Int>(), next: Int? = at
  while next is some(going) {
    invariant @quotes == old @quotes and only_took_back(old self, self, at)
    invariant next == at or not @stands(at)
    invariant if next is some(other) {
      other == at or (2 <= other < @quotes.size and @quotes[other].speaker == vi)
    }

    @family.strike(going)
    gone.push(going)
    next = @standing().first_where(other => @is_idle(other))
  }

  (subject, is_newcomer) = (@quotes[at].subject, @quotes[at].is_newcomer)
  if is_newcomer and @is_on_record(subject) and not @is_said_to_be_pictured(subject) {
    @declare(subject, [:pictured(subject)], "that is {@name(subject)}", [subject])
  }

  @pictured = @pictured.filter(id => @is_said_to_be_pictured(id))
  in_use = @descriptions()
  @reworded.retain((used, _) => in_use.has(used))
  gone.sorted()
}

// Whether it's one of Vi's later statements, and no other mentions its subject.
fn Evening.is_idle(self, at: Int) -> Bool {
  at >= opening_statements
    and @quotes[at].speaker == vi
    and @family.statements.count(each => mentions(each, @quotes[at].subject)) == 1
}

fn Evening.is_said_to_be_pictured(self, id: Id) -> Bool {
  @family.statements.any(statement => statement.has(:pictured(id)))
}

// Rids the tree of what only the struck statements needed.
pub fn Evening.refit(edit self, struck: [Statement]) -> Heirs {
  claim @family.statements == old @family.statements and @quotes == old @quotes

  before = copy @family.tree
  known = before.everyone().filter(id => not @is_invention(id))
  became = @family.refit(struck, @hints(known))
  @let_go(Change { before, after: @family.tree, became })
}

// Has an earlier tree suit the names that have been put right since. The struck statements were
// true in it, and stay so.
pub fn Evening.up_to_date(self, take tree: Tree, struck: [Statement]) -> Finished {
  renamed = tree.everyone().filter(id => {
    @cast.is_players_choice(id) and @cast.seems(id) != tree.people[id].seems and @is_on_record(id)
  })

  if renamed.is_empty() { return remarriage.unchanged(tree) }

  // Whoever has to be invented mustn't be taken for somebody in the present tree.
  tree.people.grow_to(@family.tree.people.size, Person {})
  suit(tree, @family.statements + struck, @hints(renamed))
}

// The sex that each of these people's names suggests.
fn Evening.hints(self, ids: [Id]) -> Hints { Map.of(ids, id => (id, @cast.seems(id))) }

// Goes back to the tree as it was before a remark that has been struck. `became` says who is now
// taken for whom in that tree.
pub fn Evening.revert(edit self, tree: Tree, became: Map<Id, Id>) -> Heirs {
  claim @family.statements == old @family.statements and @quotes == old @quotes

  change = Change { before: @family.tree, after: tree, became }
  @family.revert(tree)
  @let_go(change)
}

// Calls somebody by a name that nobody else has, and guesses their sex from it.
pub fn Evening.put_right(edit self, id: Id, name: Str) -> Heirs {
  mistake = @name(id)
  @cast.put_right(id, name)
  for used in @descriptions() {
    @reworded[used] = rewording.with_name(@as_put_right(used), mistake, @name(id))
  }

  before = copy @family.tree
  became = @family.suit(@hints([id]))
  @let_go(Change { before, after: @family.tree, became })
}

// Whoever is now an invention keeps a name only if Vi chose it, and it still suits them.
fn Evening.let_go(edit self, change: Change) -> Heirs {
  inventions = change.before.everyone().filter(id => @is_invention(id))
  for id in inventions {
    name = @cast.names.get(id) else continue
    if not name.is_vis_choice or @cast.seems(id) != change.before.people[id].sex {
      _ = @cast.forget(id)
    }
  }

  heirs = change.hand_on_names(edit @cast, inventions).heirs
  @poses.inherit(heirs)
  heirs
}
