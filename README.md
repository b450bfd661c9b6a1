# Who Else Is Pictured

Point out strangers in a family photograph, and Great-aunt Vi fits each into the family tree with as
little scandal as she can manage. She tells you how it came about, answers questions, and ends the
evening with a long caption.

    stet build
    tmp/main Ann Ben --seed 3

Leave out the names and she asks for them. Leave out the seed for different stories each time.

    Who else is pictured, Ann?
    that is Edna's half brother

    Oh, that's Ambrose, in the borrowed hat. Edna's mother was Isadora, who took a
    hot-water bottle to funerals. Isadora had Edna with Ulysses, and Ambrose with
    Leopold. Edna hid the sherry from Ambrose in the harmonium, and it never
    played a true B flat again.
    Yes, Isadora married twice, but it was perfectly proper, as Ulysses took a
    post at a lighthouse and didn't care for visitors.

    Who else is pictured, Ben?
    Ambrose is Edna's husband

    No, dear. Then there would be a marriage closer than cousins. This stands in
    the way:
      3. Ann, of Ambrose: "that is Edna's half brother"

## What you can say
| To | Say |
|-|-|
| point someone out | `she is my cousin twice over`, `the man with the tuba is Tom, Edna's mother's great-nephew` |
| answer "tell me whose Tom was" | `he is Edna's brother`, which at any other time points at a stranger |
| pick someone out in Vi's own words | `the woman in the middle is my cousin`, `the one in the borrowed hat is 40` |
| add to what's known | `he is also my stepfather`, `Tom married Rose`, `Joe married his cousin`, `Tom and I are cousins` |
| give ages | `Tom is older than Edna`, `Tom is 40`, `Tom was born in 1890`, `that is his twin sister` |
| ask, without using a turn | `how is Tom related to me?`, `is Tom my uncle?`, `who is Tom?`, `who are Edna's cousins?` |
| look | `tree`, `statements`, `caption`, `help` |
| take back a statement, without using a turn | `take back 4` |
| take back the latest remark, and let its maker go again | `undo`, `I take that back` |
| put the name of somebody in the picture right, without using a turn | `Hector is called Walter`, `Hector's name is Walter` |
| miss a turn, or stop | `pass`, `goodnight` (or the end of input) |

Vi knows great-, grand-, half, step, in-law, by marriage, numbered cousins, removed and twice over.
Point people out one at a time: she won't take `those are Edna's parents`, `they are Edna's sons`,
`Tom married Rose, Edna's sister`, `Joe married my mother and my aunt`, `that is my aunt and her daughter`
or `that is my brother Tom's son`. Nor will she take a remark that ends in a question mark, such as
`Tom is my uncle?`

A description ends at its verb, at "married" and a person, or at a comma that's followed by just a name,
a relationship or an age, and it never ends in a comma. Vi makes the rest true, or says that she's lost.
So she hears all of `the man in the hat, Tom, is my uncle` and `the man with the tuba married Edna and is
my uncle`, while `the tall, thin man` and `the man with my uncle` are only descriptions. A name that isn't
a common one should have its capital there, or she may take it for a word like "smiling".

An unfamiliar word where a name belongs is taken for one, so `whoever is Edna's brother` adds a man
called Whoever, until somebody says `undo`. She does know that words such as nobody, someone, where
and which aren't names. She passes over maybe, perhaps, okay, yes and the like, and "that's right"
before a whole remark. She drops "Old" and "Little" before a name, as she does "Aunt", so Old Tom and
Little Tom are one person.

A statement stays true, and keeps other remarks out, until it's taken back. Anyone may take back any
but Vi's first two. She lists what she has rubbed out, which may include statements of her own, and
the names to forget. The rest keep their numbers, and the tree keeps only what they need. `undo` also
puts back the guesses and names that the remark made her change, unless something has been taken back
by number since.

Anyone may put a name right, for anybody in the picture but Vi and the players. It isn't a remark, so it
gets no number and `undo` passes over it: to change it back, put it right again. Vi uses the new name
from then on. A statement that she quotes keeps its words, and gets a note such as "(Hector is now
Walter)", unless the name is only in a description. She guesses their sex from the new name, and
silently changes any other guess that has to go with that. She won't take a name that's somebody else's.

## What you can rely on
A *possible family* is one in which everyone's parents are a married woman and man, each at least 16
years older, and no marriage is closer than cousins. `src/meaning.stet` says so, and says what makes a
statement true in one.

Every promise below is about what Vi took a line to mean, and whom she took it to be about. That step
is only tested. If she misreads a remark, she still quotes it in full, but keeps only her reading true.

**Checked as you play.** Vi's search isn't proved, so each of its answers is checked. It's proved that
the checks are right and can't be skipped. A failed check would stop the program, and it's only tested
that none fails.
- After every accepted remark, and whenever something is taken back or a name is put right, the tree is
  a possible family in which every standing statement is true. It's proved that this leaves nobody their
  own ancestor.
- When Vi refuses a remark, no possible family of any size has both it and the statements that she
  cites. For a stranger, that holds whoever they might be. If she says instead that she can't decide,
  the statements that she lists come with no promise.
- She needs every statement that she cites: without any one, some possible family has the remark and
  the rest. So she never cites one that has been taken back. Others that she doesn't cite may stand in
  the way as well.
- The words that she finds for how two people are related, such as "half brother" or "cousin's wife",
  are true in her tree. It's only tested that she misses no relationship, and puts those words into
  the right sentence.

**Proved,** of each reply:
- No statement is ever renumbered or reworded, no number is used twice, and only `take back` or `undo`
  drops one. An accepted remark becomes the latest, in the words that were typed and under the name of
  whoever had the turn.
- `take back 4` drops statement 4, and leaves the turn and the players' other statements alone. `undo`
  drops at most one of the players' statements. Either may also drop or add statements of Vi's own, but
  her first two always stay.
- Putting a name right adds nobody to the picture, takes nobody out, and leaves their order, the
  statements and the turn as they were.
- A refusal lists just the statements that were checked as above, each with its own number and original
  words. What a note after those words says, and when there is one, is only tested.
- What she has refused never becomes true of those people, while the statements that she cited stand.
- A remark that's refused, or that she can't decide, leaves the tree as it was. It may still add
  statements of Vi's own, which were true in that tree already.
- Only a remark, taking back or putting a name right changes the tree or the statements. Only a remark,
  `undo` or `pass` moves the turn. A line that she can't follow, or that gets "Who do you mean?", does
  neither.
- A line that ends in a question mark leaves the tree and the statements as they were. An ending such
  as "?!" is only tested.

**Only tested,** which is where the proofs stop:
- Turning your words into a statement, and telling a remark from any other line.
- Who she takes a stranger, a description or a pronoun for, and that she keeps to the sex that a name
  suggests.
- That she makes a statement of her own when a remark names somebody whom she invented.
- What each word for a relative means. The proofs take that from `Term.readings`, which is tested
  against definitions that were written separately.
- What she says around those facts: people's names, the reason for a refusal, the wording of her own
  statements, her answers, anecdotes and caption, and how the lines are wrapped.
- That she accepts what's true of a real family, and seldom runs out of patience. This is tried on
  generated families and evenings.
- She reuses known relatives, and keeps scandal down. Her search for the least isn't exhaustive: in a
  few generated evenings in a hundred, she ended with more than the family that the remarks came from.
- She keeps no same-sex marriage for a step-relative if the other parent could have made it, with every
  statement true and no more scandal. This is tried on generated evenings. She also changes other guesses
  to avoid one, but that search isn't exhaustive either.
- A remark that only points adds no scandal when somebody in the picture or the room is already that
  relative and fits it with none. This is tried on generated evenings.
- The rest of taking back: which remark `undo` picks and what it restores, which of Vi's statements go
  or are added, what she lists, and who keeps a name or a place in the picture.
- That the tree then keeps nobody and no tie that the standing statements can do without, and no scandal
  that only the statement caused. This is tried on generated evenings. She doesn't search every other
  tree: in one or two tangled evenings in a hundred, she was left with more scandal, or more inventions,
  than if the remark had never been made.
- The rest of putting a name right: whose she'll change, where she uses it, and the sex that she guesses.
- That a name in a listed statement means whoever has it now, unless it's in a description or the note
  says who is meant. This is tried on generated evenings.
- That she never goes back to the old name. It's proved that she neither thinks of nor restores a name
  that's on her list of mistakes, and that none leaves the list. That she comes by a name in no other
  way is tried on generated evenings.
- When she has asked whose somebody was, an answer about "he" or "she" that fits them adds no stranger
  to the picture. This is tried on generated evenings.

## How it works
`lines` parses a remark and `evening` turns it into `facts`. `puzzle` finds which earlier guesses have
to give way, or which statements rule it out, by a `search` over `sketch`es in which people can be
merged. `tidy` hands invented parts to known relatives, and `fit` keeps the tree with the least
`scandal`, in which `remarriage` sees to which parent a step-relative married. `family` checks it and
keeps it. Before a refusal stands, `family` has an `inquest` go through every way that the cited
statements could be so, by `deduction` from small `clues`.
When `retraction` has a statement struck, `unpick` takes out of the tree what the others don't need,
and `fit` thinks again about the guesses around it. When `correction` has a name put right, `suit`
changes the guesses that went with the old one.
`anecdote`, `answers`, `refusal` and `caption` do the talking.
