// What a player has said of somebody, before Vi has worked out who any of the people are.
import ./facts { Year }
import ./kin { Term }
import ./lore
import ./tree { Sex }
import ./words { Seniority }

pub type Someone =
  | me
  | vi
  | named(Text)
  | recent(Sex?)            // "her", "him" or "them"
  | subject                 // as in "his own"
  | subject_or_recent(Sex)  // as in "married his cousin"

// The chain is empty for the anchor themselves.
pub data Relative { anchor: Someone, chain: List<Term> = [] }

pub type Trait =
  | relative(Relative)
  | sex(Sex)
  | sex_of(Someone, Sex)
  | seniority(Seniority, Someone)
  | born(Year)
  | aged(Year)

// A description in words that Vi may have used for somebody. `sex` is that of the noun before them.
pub data Pose { words: Text, sex: Sex? }

// The subject is none for a stranger whose name isn't given.
pub data Remark {
  subject: Someone? = none,
  is_pointed_at: Bool = false,
  description: Text? = none,
  pose: Pose? = none,
  traits: List<Trait> = [],
  subject_at: Size = 0,  // how many of the traits were said before the subject
}

pub fn Remark.is_related(self) -> Bool { @traits.any(each => each is :relative(_)) }

pub fn Remark.is_nameless(self) -> Bool { @subject is none | some(:recent(_)) }

// Every name outside the description, in the order of the words.
pub fn Remark.names(self) -> List<Text> {
  var people = @traits.map(each => each.other_person())
  people.insert(@subject_at, @subject)
  people.filter_map(each => if each is some(:named(name)) { copy name } else { none })
}

fn Trait.other_person(self) -> Someone? {
  match self {
    :relative(relative) => relative.anchor
    :sex_of(other, _) | :seniority(_, other) => other
    :sex(_) | :born(_) | :aged(_) => none
  }
}

// The sex that the remark itself gives its subject.
pub fn Remark.stated_sex(self) -> Sex? {
  for each in @traits {
    if each is :sex(sex) { return sex }
    if each is :relative(relative) and relative.chain.last()?.sex is some(sex) { return sex }
  }

  none
}

pub fn Remark.apparent_sex(self) -> Sex? {
  @stated_sex() else if @subject is some(:named(name)) { lore.seems(name) } else { none }
}
