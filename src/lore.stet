// The stock of names that Vi draws on.
import unicode
import ./tree { Sex }

// Vi's own names are unusual, so that players seldom pick one by chance.
const women = """
  Hepzibah Maud Ottoline Prudence Winifred Araminta Dorcas Eudora Philippa Gertrude Hortense
  Lavinia Millicent Nerissa Ophelia Petronella Queenie Rosamund Sybil Tabitha Ursula Wilhelmina
  Zenobia Bathsheba Clementine Drusilla Euphemia Georgiana Honoria Isadora Jemima Keziah Letitia
  Mehitabel Octavia Thomasina
  """

const men = """
  Septimus Cuthbert Barnaby Horatio Ambrose Cornelius Digby Ebenezer Ferdinand Gideon Humphrey
  Ignatius Jethro Leopold Montague Obadiah Peregrine Quentin Rufus Silas Thaddeus Ulysses
  Wilberforce Zachariah Algernon Basil Crispin Erasmus Godfrey Hector Lucius Mortimer Osbert
  Phineas Rollo Tobias
  """

const surnames: List<Text> = [
  "Pym", "Thwaite", "Gudgeon", "Lark", "Mudge", "Oddie", "Quill", "Tench",
]

const common_women = """
  ada agnes alice amy ann anna anne barbara bea beatrice beth betty carol catherine clara cora
  daisy dora doris dorothy dot edith edna eleanor eliza elizabeth ella ellen elsie emily emma
  ethel eva eve fanny flo flora florence gladys grace hannah harriet hazel helen hilda ida irene
  iris ivy jane janet jenny jill joan joy judith julia june kate laura lily linda lisa liz louise
  lucy mabel margaret maria marie marjorie martha mary may mildred molly nancy nell nellie nora
  olive olivia pearl peggy polly rachel rebecca rita rosa rose ruby ruth sally sarah sophie sue
  susan vera vi violet zoe
  """

const common_men = """
  abe adam alan albert alf alfred andrew archie arthur ben bernard bert bill bob carl cecil
  charles cyril dan daniel dave david dick donald ed edgar edward edwin eric ernest frank fred
  george gus hal harold harry henry herbert hugh ian jack james jim joe john joseph ken leonard
  luke mark martin matthew michael mike ned norman oliver oscar otto paul percy peter philip ralph
  reg richard robert roger ron stan stanley stephen ted thomas tim tom victor walter wilfred will
  william
  """

fn is_among(names: Str, name: Str) -> Bool {
  names.words().any(each => unicode.equals_no_case(each, name))
}

// The sex that a name suggests, if Vi has met it before.
pub fn seems(name: Str) -> Sex? {
  first = name.cut(' ').0
  if [women, common_women, "Mrs Miss Ms"].any(names => is_among(names, first)) { return :female }
  if [men, common_men, "Mr"].any(names => is_among(names, first)) { return :male }
  none
}

pub fn first_names(sex: Sex) -> List<Text> {
  (if sex == :female { women } else { men }).words().map(name => copy name)
}

// A different ending for each round of first names: nothing, then " Pym", and in time " Pym-Lark".
pub fn surname(round: Int) -> Text {
  var parts = List<Text>(), left = round
  while left > 0 {
    parts.push(surnames[(left - 1) % surnames.size])
    left = (left - 1) / surnames.size
  }

  if parts.is_empty() { "" } else { " " + parts.join("-") }
}
