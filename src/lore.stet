// The stock of names and stories that Vi draws on.
import unicode
import ./tree { Sex }

// Vi's own names are unusual, so that players seldom pick one by chance.
const women = """
  Hepzibah Maud Ottoline Prudence Winifred Araminta Dorcas Eudora Philippa Gertrude Hortense
  Lavinia Millicent Nerissa Ophelia Petronella Queenie Rosamund Sybil Tabitha Ursula Wilhelmina
  Zenobia Bathsheba Clementine Drusilla Euphemia Georgiana Honoria Isadora Jemima Keziah Letitia
  Mehitabel Octavia Thomasina
  """

const men = """
  Septimus Cuthbert Barnaby Horatio Ambrose Cornelius Digby Ebenezer Ferdinand Gideon Humphrey
  Ignatius Jethro Leopold Montague Obadiah Peregrine Quentin Rufus Silas Thaddeus Ulysses
  Wilberforce Zachariah Algernon Basil Crispin Erasmus Godfrey Hector Lucius Mortimer Osbert
  Phineas Rollo Tobias
  """

const surnames: List<Text> = [
  "Pym", "Thwaite", "Gudgeon", "Lark", "Mudge", "Oddie", "Quill", "Tench",
]

const common_women = """
  ada agnes alice amy ann anna anne barbara bea beatrice beth betty carol catherine clara cora
  daisy dora doris dorothy dot edith edna eleanor eliza elizabeth ella ellen elsie emily emma
  ethel eva eve fanny flo flora florence gladys grace hannah harriet hazel helen hilda ida irene
  iris ivy jane janet jenny jill joan joy judith julia june kate laura lily linda lisa liz louise
  lucy mabel margaret maria marie marjorie martha mary may mildred molly nancy nell nellie nora
  olive olivia pearl peggy polly rachel rebecca rita rosa rose ruby ruth sally sarah sophie sue
  susan vera vi violet zoe
  """

const common_men = """
  abe adam alan albert alf alfred andrew archie arthur ben bernard bert bill bob carl cecil
  charles cyril dan daniel dave david dick donald ed edgar edward edwin eric ernest frank fred
  george gus hal harold harry henry herbert hugh ian jack james jim joe john joseph ken leonard
  luke mark martin matthew michael mike ned norman oliver oscar otto paul percy peter philip ralph
  reg richard robert roger ron stan stanley stephen ted thomas tim tom victor walter wilfred will
  william
  """

fn is_among(names: Str, name: Str) -> Bool {
  names.words().any(each => unicode.equals_no_case(each, name))
}

// The sex that a name suggests, if Vi has met it before.
pub fn seems(name: Str) -> Sex? {
  first = name.cut(' ').0
  if [women, common_women, "Mrs Miss Ms"].any(names => is_among(names, first)) { return :female }
  if [men, common_men, "Mr"].any(names => is_among(names, first)) { return :male }
  none
}

pub fn first_names(sex: Sex) -> List<Text> {
  (if sex == :female { women } else { men }).words().map(name => copy name)
}

// A different ending for each round of first names: nothing, then " Pym", and in time " Pym-Lark".
pub fn surname(round: Int) -> Text {
  var parts = List<Text>(), left = round
  while left > 0 {
    parts.push(surnames[(left - 1) % surnames.size])
    left = (left - 1) / surnames.size
  }

  if parts.is_empty() { "" } else { " " + parts.join("-") }
}

fn each_line(text: Str) -> List<Text> { text.lines().map(line => copy line) }

// None of what follows says how anyone is related, or kills anyone off, since the tree may change
// and anyone may yet turn up in the picture.

// Each follows "who".
pub fn quirks() -> List<Text> {
  each_line("""
    kept bees in the airing cupboard
    could whistle two notes at once
    never trusted the metric system
    was asked to leave the Methodists
    once bit a dentist
    read the last page first
    owned a quarter of a racehorse
    took a hot-water bottle to funerals
    was afraid of geese, with reason
    pickled everything
    spoke French to the cat
    slept through the earthquake
    had the good teeth
    ironed the newspaper
    played the cornet, though asked not to
    claimed to have invented the sandwich tin
    walked backwards up hills
    knew a bishop
    won a pig and never got over it
    wore two hats in winter
    counted the spoons after visitors
    was sick on every ferry in the kingdom
    wrote to the papers about drains
    grew marrows competitively
    cheated at patience
    could only sing in the bath
    went to Belgium once, by mistake
    kept a diary of other people's faults
    """)
}

// Each is about A, and a relative B.
pub fn stories() -> List<Text> {
  each_line("""
    <A> and <B> didn't speak for eleven years, over a gravy boat that belonged to neither of them.
    It was <A> who put the eel in the font, though <B> took the blame and rather enjoyed it.
    <A> borrowed a ladder from <B> one Whitsun, and sent it back a rung at a time.
    <B> always said that <A> would come to nothing, and was most put out about the medal.
    <A> once rowed <B> across the estuary to avoid a christening.
    <A> and <B> went halves on a parrot, and it took sides.
    When the chimney caught fire, <A> saved the piano and <B> saved the pudding, and we know who was thanked.
    <A> taught <B> to waltz in the coal shed, which is why both of them turned so sharply.
    <B> hid the sherry from <A> in the harmonium, and it never played a true B flat again.
    <A> sent <B> the same fruit cake every Christmas, and every Easter it came back.
    <A> and <B> were both barred from the flower show, and only one of them had entered.
    <B> knitted <A> a bathing costume. We don't speak of what happened when it got wet.
    <A> sold <B> a goat, and it walked home so often that they called it a subscription.
    <A> held a seance to find <B>'s spectacles, and was told to try the butter dish. And there they were.
    <A> and <B> took the wrong train to a wedding, and stayed for the speeches at another.
    <B> left <A> minding the shop for ten minutes, and came back to find it sold.
    <A> did an impression of <B> so good that the dog never knew whom to follow.
    <A> and <B> played one game of draughts by post for nineteen years, and both cheated.
    <A> painted <B> in oils, and it hung in the hall for years as a view of Snowdon.
    <B> dared <A> to ride the tea trolley down Chapel Hill. You can still see the mark on the bank.
    <A> proposed a toast to <B> that went on so long the ice swan became a duck.
    <A> and <B> buried a tin of sovereigns and each drew half the map, both the same half.
    """)
}

// Each says why a marriage ended, and follows the spouse's name.
pub fn excuses() -> List<Text> {
  each_line("""
    had been lost at sea, or at any rate at Margate
    went to Canada to see about some bees
    joined a circus, on the administrative side
    stepped out for a newspaper and took a very long way round
    was mislaid on a walking tour
    took a post at a lighthouse and didn't care for visitors
    got religion, and it was one of the travelling kinds
    went up in a balloon and came down with different ideas
    left a note, but the goat had it
    was presumed dead, and was too polite to correct anyone
    """)
}

pub const ednas_pose = "in the middle"

// Where Vi sees anyone else in the picture.
pub fn poses() -> List<Text> {
  each_line("""
    behind the aspidistra
    with the ferret
    looking at the wrong camera
    in the borrowed hat
    who moved
    holding the trifle
    standing on a box
    half hidden by the pony
    with eyes shut
    in somebody else's coat
    about to sneeze
    under the umbrella
    sitting on the hamper
    pretending to read
    with one glove
    leaning on the sundial
    """)
}
