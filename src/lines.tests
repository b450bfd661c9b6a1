import random { Rng }
import ./hidden { true_remark }
import ./kin
import ./samples { Sample, sample_tree }
import ./tree { Id }

fn show_relative(relative: Relative) -> Text {
  anchor = match relative.anchor {
    :named(name) => name
    :recent(sex) => if sex == :female { "her" } else { "him" }
    else => "{relative.anchor}"
  }

  if relative.chain.is_empty() { anchor } else { "{anchor}'s {words.spell_chain(relative.chain)}" }
}

// A short form of what was understood. A star marks someone who's pointed at.
fn gist(text: Str) -> Text {
  match parse(text) {
    :remark(remark) => {
      subject = remark.subject.map(anchor => show_relative(Relative { anchor })) else "?"
      traits = remark.traits.map(each => match each {
        :relative(relative) => show_relative(relative)
        :sex(sex) => "{sex}"
        :seniority(seniority, anchor) => "{seniority} {show_relative(Relative { anchor })}"
        else => "{each}"
      })

      "{if remark.is_pointed_at { "*" } else { "" }}{subject}: {traits.join(", ")}"
    }
    :how_related(a, b) => "how {show_relative(a)}, {show_relative(b)}"
    :who_is(relative) => "who {show_relative(relative)}"
    :is_it(anchor, relative) => "is {show_relative(Relative { anchor })}, {show_relative(relative)}"
    :command(command) => command.name
    :take_back(number) => "take back {number else 0}"
    :undo => "undo"
    :correction(anchor, name) => "call {show_relative(Relative { anchor })} {name}"
    :blank => ""
  }
}

test "the spec's remarks point at strangers" {
  expect gist("that is Edna's half brother") == "*?: Edna's half brother"
  expect gist("\"She is my cousin twice over.\"") == "*?: female, me's cousin twice over"
}

test "a name can come before or after the relationship" {
  expect gist("That’s Tom, Edna’s brother") == "*Tom: Edna's brother"
  expect gist("oh look, that is Edna's brother Tom!") == "*Tom: Edna's brother"
  expect gist("That is Tom. He is the son of Aunt Edna.") == "*Tom: male, Edna's son"
  expect gist("tom is edna's brother") == "tom: edna's brother"
  expect gist("James' mother is Mary-Jane O'Neil") == "Mary-Jane O'Neil: James's mother"
  expect gist("that is my cousin tom") == "*tom: me's cousin"
  expect gist("that is Zoë") == "*Zoë: "
}

test "every way of saying whose, and how many times" {
  (line, plainly) = each(
    ("I'm Edna's son", "I am Edna's son"),
    ("you're Edna's aunt", "you are Edna's aunt"),
    ("Tom is a cousin of yours", "Tom is your cousin"),
    ("Tom is a cousin of hers", "Tom is her cousin"),
    ("Tom is a cousin of his", "Tom is his cousin"),
    ("Tom is the son of them", "Tom is their son"),
    ("Tom is the son of himself", "Tom is his own son"),
    ("Tom is my grandad", "Tom is my grandfather"),
    ("Tom is my cousin thrice removed", "Tom is my cousin three times removed"),
  )
  expect parse(line) == parse(plainly)
}

test "chains, and several traits at once" {
  expect gist("Tom is the son of my mother's cousin") == "Tom: me's mother's cousin's son"
  expect gist("Tom married your niece") == "Tom: vi's niece's spouse"
  expect gist("he is her elder brother, aged 40") == "*?: male, her's brother, elder her, aged(40)"
  expect gist("Tom is a man and was born in 1890") == "Tom: male, born(1890)"
  expect gist("Tom is his own grandpa") == "Tom: subject's grandfather"
}

test "a pronoun can go on about the last person" {
  expect gist("she is also my aunt") == "her: female, me's aunt"
  expect gist("he is younger than me") == "him: male, younger me"
}

test "a remark that turns to somebody else isn't followed" {
  subject =
    each("that is", "he is", "he is also", "Tom is", "that is Tom,", "the man in front is", "I am")
  said = each("Edna's son", "the uncle of Edna", "a nephew of mine", "a man, aged 40")
  joint = each(" and", ",", ".", ", and")
  other =
    each("Rose is my cousin", "Rose's 40", "Rose married Joe", "she is my cousin", "you are 90")
  expect parse("{subject} {said}") is :remark(_)
  expect parse("{subject} {said}{joint} {other}") fails Confusion.lost_at(_)
}

test "what's said of the other person in a relationship isn't given to the subject" {
  subject = each("that is", "they are", "Kim is")
  said = each("married to", "the child of", "a cousin to")
  other = each("Rose", "Edna's sister", "a cousin of mine")
  more = each(", my aunt", ", who is 40", " who married Joe", ", Mary", " and Joe", ", a woman")
  expect parse("{subject} {said} {other}") is :remark(_)
  expect parse("{subject} {said} {other}{more}") fails Confusion.lost_at(_)
}

test "a remark that goes on about its subject says both things" {
  subject =
    each("that is", "Tom is", "that is Tom,", "that is Tom, who is", "that is Tom and he is")
  said = each("Edna's son", "the uncle of Edna", "married to Rose", "older than Rose")
  (more, meant) = each(
    (" and my cousin", "me's cousin"),
    (", also my cousin", "me's cousin"),
    (", and is Joe's son", "Joe's son"),
    (", married to Mary", "Mary's spouse"),
    (", aged 40", "aged(40)"),
    (", 40 years old", "aged(40)"),
  )
  if said == "married to Rose" and more == " and my cousin" {
    expect parse("{subject} {said}{more}") fails Confusion.several
  } else {
    expect gist("{subject} {said}{more}") == "{gist("{subject} {said}")}, {meant}"
  }
}

test "other ways of putting it" {
  expect gist("that is a cousin of mine") == "*?: me's cousin"
  expect gist("Tom is a nephew of Edna's") == "Tom: Edna's nephew"
  expect gist("Tom and I are second cousins") == "Tom: me's second cousin"
  expect gist("Tom and Rose were married") == "Tom: Rose's spouse"
  expect gist("Sam and I are sisters") == "Sam: me's sister, sex_of(me, female)"
  expect gist("is Tom Lee Edna's brother?") == "is Tom Lee, Edna's brother"
  expect gist("is Tom related to me?") == "how Tom, me"
    and gist("how are we related") == "how vi, me"
}

test "questions and commands" {
  expect gist("Vi, how is Tom related to me?") == "how Tom, me"
  expect gist("how are Tom and Edna's mother related") == "how Tom, Edna's mother"
  expect gist("who are my cousins?") == "who me's cousin"
  expect gist("Good night, Vi") == "goodnight" and gist(" ... ") == ""
}

test "taking a statement back" {
  expect parse(each("take back 4", "Take back four, Vi.", "Vi, please take back 04"))
    == :take_back(4)
  expect parse("take back 70000") == :take_back(70000)
  expect parse("take back 99999999999999999999") == :take_back(none)
  expect parse(
    each("take back 4?", "take back 1?!", "undo?", "I take that back?")
  ) fails Confusion.asked
  expect parse(each("undo", "Undo, Vi", "oh, I take that back!")) == :undo
  expect gist("Undo is my uncle") == "Undo: me's uncle"
  expect parse(each("take back", "take back Tom", "take back 3 and 4")) fails Confusion.lost_at(_)
}

test "putting a name right" {
  line = each(
    "Hector is called Walter",
    "Hector’s name is Walter.",
    "Vi, I think Uncle Hector was really called Walter!",
    "that's right, Hector's called Walter",
  )
  expect gist(line) == "call Hector Walter"
  expect gist("James' name is Mary Jane") == "call James Mary Jane"
  expect gist("my name is Mabel") == "call me Mabel" and gist("you're called Di") == "call vi Di"
  expect parse("{line}?") fails Confusion.asked
  expect parse("Hector is called") fails Confusion.lost_at(none)
  expect parse("Hector is called where") fails Confusion.lost_at("where")
  expect parse("Hector is called Walter and is my uncle") fails Confusion.lost_at("and")
  expect parse("he is called Walter") fails Confusion.lost_at("called")
}

test "what isn't understood" {
  expect parse("that is Edna's lodger") fails Confusion.lost_at("lodger")
  expect parse("Tom is") fails Confusion.lost_at(none)
  expect parse("that is nonsense") fails Confusion.lost_at("nonsense")
  expect parse("that is my cousin apparently") fails Confusion.lost_at("apparently")
  expect parse("Tom is not my uncle") fails Confusion.denial
  expect parse("I am my own ancestor") fails Confusion.vague
  expect parse("Tom is my 60000th cousin") fails Confusion.too_far
}

fn name_of(id: Id) -> Text {
  name = Sample.all[id].name
  name[..1].upper_ascii() + name[1..]
}

fn id_of(name: Str) -> Id {
  (Sample.from_name(name.lower_ascii()) else panic("{name} is in the family")).id()
}

// A true remark about the sample family, in which `id` is the subject or else the anchor.
fn tie_of(id: Id, edit rng: Rng, is_anchor: Bool = false) -> hidden.Remark {
  tree = sample_tree()
  loop {
    tie = true_remark(edit rng, tree)
    if id == (if is_anchor { tie.anchor } else { tie.subject }) { return tie }
  }
}

fn word_for(tie: hidden.Remark) -> Text { words.spell(Term { ..tie.word.term, sex: tie.sex }) }

// As in "Eve's aunt" or "an aunt of Eve's".
fn relationship(tie: hidden.Remark, edit rng: Rng) -> Text {
  (word, anchor) = (word_for(tie), name_of(tie.anchor))
  if rng.below(2) == 0 { "{anchor}'s {word}" } else { "a {word} of {anchor}'s" }
}

// Whether Vi follows a line that's true of this member of the sample family. If she does, each
// relationship that she has heard in it has to be theirs. "Her" or "his" is meant to be them, too.
fn is_followed_truly(line: Str, subject: Id) -> Bool {
  :remark(remark) = (parse(line) catch _ { return false }) else panic("expected a remark")
  for heard in remark.traits {
    :relative(relative) = heard else continue
    anchor = if relative.anchor is :named(name) { id_of(name) } else { subject }
    expect kin.relatives(sample_tree(), anchor, relative.chain).has(subject)
  }

  true
}

test "a relative whom a remark only passes through is never taken for its subject" {
  var rng = random.new(each(0..40))
  middle = true_remark(edit rng, sample_tree())
  last = tie_of(middle.subject, edit rng, is_anchor: true)
  (between, name) = (relationship(middle, edit rng), name_of(middle.subject))
  opening = each("that is", "the one in front is", "? is", "that is ?,", "? is 40 and")
    .replace("?", name_of(last.subject))
  for way in [
    "{between} {name}'s {word_for(last)}",
    "{between} {name.lower_ascii()}'s {word_for(last)}",
    "{between} Cousin {name}'s {word_for(last)}",
    "the {word_for(last)} of {name_of(middle.anchor)}'s {word_for(middle)} {name}",
  ] {
    _ = is_followed_truly("{opening} {way}", last.subject)
  }

  expect is_followed_truly("{opening} {name}'s {word_for(last)}", last.subject)
}

test "of two people whom the subject married, the second is never taken for the subject" {
  var rng = random.new(each(0..10))
  subject = each(Sample.bea, Sample.gus).id()
  spouses = sample_tree().spouses(subject)
  first = each(name_of(spouses[0]), relationship(tie_of(spouses[0], edit rng), edit rng))
  opening = each("? married", "? is married to", "that is ?, who married", "? is 40 and married")
    .replace("?", name_of(subject))
  joint = each(" and", ", and", " and, oh,")
  second = relationship(tie_of(spouses[1], edit rng), edit rng)
  expect not is_followed_truly("{opening} {first}{joint} {second}", subject)
  expect parse("{opening} {first}{joint} {second}") fails Confusion.several

  own = relationship(tie_of(subject, edit rng), edit rng)
  for more in ["is {own}", "was {own}", "also {own}", "married {second}"] {
    expect is_followed_truly("{opening} {first}{joint} {more}", subject)
  }
}

test "a relative who is pointed out along with the subject is never taken for the subject" {
  var rng = random.new(each(0..20))
  subject = true_remark(edit rng, sample_tree()).subject
  said = each(relationship(tie_of(subject, edit rng), edit rng), "40", "born in 1890")
  opening = each("that is", "the one in front is", "that is {name_of(subject)},")
  line = "{opening} {said}{each(" and", ", and")}"
  pronoun = if Sample.all[subject].sex == :female { "her" } else { "his" }
  other = "{pronoun} {word_for(tie_of(subject, edit rng, is_anchor: true))}"
  expect not is_followed_truly("{line} {other}", subject)
  expect parse("{line} {other}") fails Confusion.several
  expect is_followed_truly("{line} {relationship(tie_of(subject, edit rng), edit rng)}", subject)
}
