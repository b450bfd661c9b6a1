// Works out whom a name, a pronoun or a description means, and so turns a remark into facts.
part of evening

// A remark has "his", say, and no man has been spoken of.
pub data NoSuchPronoun {}

fn Evening.could_be(self, id: Id, sex: Sex) -> Bool {
  @family.tree.people[id].sex != sex.opposite()
}

// The players' standing statements, which pronouns, descriptions and Vi's question go by.
fn Evening.remarks(self) -> List<read Quote> {
  var remarks = List<read Quote>()
  for at, quote in @quotes {
    if quote.speaker != vi and @stands(at) { remarks.push(quote) }
  }

  remarks
}

// The latest subject, if Vi wants to know whose they were.
pub fn Evening.asked_about(self) -> Id? {
  latest = try @remarks().last()
  if latest.raises_question { latest.subject } else { none }
}

// Whether "she", "he" or either would fit the person whom Vi has asked about.
pub fn Evening.awaited_sexes(self) -> List<Sex> {
  id = @asked_about() else return []
  Sex.all.filter(sex => @could_be(id, sex))
}

// The subjects so far, for "her" and "him".
fn Evening.recent(self) -> List<Id> { [edna] + @remarks().map(quote => quote.subject) }

// It's none for a name that Vi hasn't heard.
pub fn Evening.identify(self, someone: Someone) -> Id? {
  match someone {
    :me => @speaker()
    :vi => vi
    :named(name) => @cast.find(name)
    :recent(some(sex)) | :subject_or_recent(sex) => @recent().last_where(id => @could_be(id, sex))
      else fail NoSuchPronoun {}
    :recent(none) | :subject => @recent().last() else fail NoSuchPronoun {}
  }
}

// The latest words that a player has used for somebody.
pub fn Evening.description(self, id: Id) -> Text? {
  latest = try @remarks().last_where(quote => quote.subject == id and quote.description is not none)
  @as_put_right(try latest.description)
}

fn Evening.descriptions(self) -> Set<Text> {
  Set.of(@remarks().filter_map(quote => quote.description))
}

// Whoever a player has described in these words before, or else Vi has.
fn Evening.described(self, remark: Remark) -> Id? {
  given = try remark.description
  for quote in @remarks() {
    used = quote.description else continue
    if unicode.equals_no_case(given, used) or unicode.equals_no_case(given, @as_put_right(used)) {
      return quote.subject
    }
  }

  pose = try remark.pose
  @poses.told.keys().last_where(id => {
    @poses.told.get(id) == pose.words
      and @pictured.has(id)
      and (pose.sex.map(sex => @could_be(id, sex)) else true)
  })
}

// It's none for a stranger, or a name that Vi hasn't heard.
fn Evening.known_subject(self, remark: Remark) -> Id? {
  if remark.subject is some(someone) { @identify(someone) } else { @described(remark) }
}

pub fn Evening.is_about_a_stranger(self, remark: Remark) -> Bool {
  remark.subject is none and @described(remark) is none
}

// A remark as facts. Its newcomers only join the family if it's accepted.
type Proposal {
  known: Id?,  // the subject, unless Vi takes them for somebody new
  subject: Id = 0,
  facts: Statement = [],
  newcomers: List<Person> = [],
  names: Map<Text, (Id, Text)> = Map(),
}

// The same proposal, once its stranger has turned out to be `who`.
fn Proposal.about(self, who: Id) -> Proposal {
  facts = @facts.map(fact => fact.recast(@subject, who))
  Proposal { ..self, known: who, subject: who, facts }
}

fn Evening.admit(self, edit proposal: Proposal, seems: Sex?) -> Id {
  proposal.newcomers.push(newcomer(seems))
  @family.tree.people.size + proposal.newcomers.size - 1
}

fn Evening.id_of(self, edit proposal: Proposal, someone: Someone) -> Id {
  if someone is :subject { return proposal.subject }
  if @identify(someone) is some(id) { return id }
  :named(name) = someone else panic("only a name can be unknown")
  key = unicode.name_key(name)
  if proposal.names.get(key) is some((id, _)) { return id }
  id = @admit(edit proposal, lore.seems(name))
  proposal.names[key] = (id, name)
  id
}

// Rose married her own cousin, but Joe married some earlier woman's. It's the same whoever a
// stranger turns out to be.
fn Evening.anchor_of(self, remark: Remark, relative: Relative) -> Someone {
  :subject_or_recent(sex) = relative.anchor else return relative.anchor
  taken_for = match @known_subject(remark) {
    some(id) => remark.stated_sex() else @family.tree.people[id].sex
    none => remark.apparent_sex()
  }

  if taken_for == sex.opposite() { :recent(sex) } else { :subject }
}

fn Evening.propose(self, remark: Remark, known: Id?) -> Proposal {
  var proposal = Proposal { known }
  subject = match (known, remark.subject) {
    (some(id), _) => id
    (none, some(someone)) => @id_of(edit proposal, someone)
    (none, none) => @admit(edit proposal, none)
  }

  proposal.subject = subject
  if known is none or remark.is_pointed_at { proposal.facts.push(:pictured(subject)) }
  for each in remark.traits {
    fact: Fact = match each {
      :relative(relative) =>
        :related(subject, @id_of(edit proposal, @anchor_of(remark, relative)), relative.chain)
      :sex(sex) => :sex(subject, sex)
      :sex_of(other, sex) => :sex(@id_of(edit proposal, other), sex)
      :seniority(:elder, other) => :older(subject, @id_of(edit proposal, other))
      :seniority(:younger, other) => :older(@id_of(edit proposal, other), subject)
      :seniority(:twin, other) => :same_age(subject, @id_of(edit proposal, other))
      :born(year) => :born(subject, year)
      :aged(years) => :aged(subject, years)
    }

    proposal.facts.push(fact)
  }

  proposal
}

// Each name in a remark, once, as Vi spells it and with whoever has it.
fn Evening.names_in(self, remark: Remark, proposal: Proposal) -> List<(Text, Id)> {
  var names = List<(Text, Id)>()
  for typed in remark.names() {
    (id, name) = proposal.names.get(unicode.name_key(typed)) else {
      known = @cast.find(typed) else panic("a name that isn't new is known")
      (known, copy @cast.names[known].text)
    }

    names.push_unique((capitalized(name), id))
  }

  names
}
