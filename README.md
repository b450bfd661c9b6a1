# Who Else Is Pictured

Point out strangers in a family photograph, and Great-aunt Vi fits each into the family tree with as
little scandal as she can manage. She tells you how it came about, answers questions, and ends the
evening with a long caption.

    stet build
    tmp/main Ann Ben --seed 3

Leave out the names and she asks for them. Leave out the seed for different stories each time.

    Who else is pictured, Ann?
    that is Edna's half brother

    Oh, that's Ambrose, in the borrowed hat. Edna's mother was Isadora, who took a
    hot-water bottle to funerals. Isadora had Edna with Ulysses, and Ambrose with
    Leopold. Edna hid the sherry from Ambrose in the harmonium, and it never
    played a true B flat again.
    Yes, Isadora married twice, but it was perfectly proper, as Ulysses took a
    post at a lighthouse and didn't care for visitors.

    Who else is pictured, Ben?
    Ambrose is Edna's husband

    No, dear. Then there would be a marriage closer than cousins. This stands in
    the way:
      3. Ann, of Ambrose: "that is Edna's half brother"

## What you can say
| To | Say |
|-|-|
| point someone out | `she is my cousin twice over`, `the man with the tuba is Tom, Edna's mother's great-nephew` |
| answer "tell me whose Tom was" | `he is Edna's brother`, which at any other time points at a stranger |
| add to what's known | `he is also my stepfather`, `Tom married Rose`, `Tom and I are cousins` |
| give ages | `Tom is older than Edna`, `Tom is 40`, `Tom was born in 1890`, `that is his twin sister` |
| ask, without using a turn | `how is Tom related to me?`, `is Tom my uncle?`, `who is Tom?`, `who are Edna's cousins?` |
| look | `tree`, `statements`, `caption`, `help` |
| miss a turn, or stop | `pass`, `goodnight` (or the end of input) |

Vi knows great-, grand-, half, step, in-law, by marriage, numbered cousins, removed and twice over.
Point people out one at a time: she won't take `those are Edna's parents` or `they are Edna's sons`.

An unfamiliar word where a name belongs is taken for one, so `whoever is Edna's brother` adds a man
called Whoever, and a statement can't be taken back. She does know that words such as nobody,
someone and everyone aren't names.

## What you can rely on
**Checked on every accepted remark.** The program would stop sooner than go on with a tree that fails,
and it's proved that no tree gets in without passing.
- Every parent is at least 16 years older than their child. It's proved that this leaves nobody their
  own ancestor.
- Every accepted statement is true in the new tree. What each word means there is only tested,
  against definitions that were written separately.

**Proved:** accepting a statement adds just that one, and none is ever dropped or changed. Refusing
one leaves the tree and the statements as they were. A question, a command or a line that Vi can't
follow leaves them as they were too, and the turn as well unless it's `pass`. Which lines those are
is only tested, and so is that nothing changes when she asks "Who do you mean?"

**Only tested:**
- Vi refuses nothing that's true of a real family, and needs each statement that she cites. This is
  tried on generated families and evenings.
- She reuses known relatives, and keeps scandal down. Her search for the least isn't exhaustive: in a
  few generated evenings in a hundred, she ended with more than the family that the remarks came from.
- When she has asked whose somebody was, an answer about "he" or "she" that fits them adds no stranger
  to the picture. This is tried on generated evenings.
- Turning your words into statements, and her answers, anecdotes and caption.

## How it works
`lines` parses a remark and `evening` turns it into `facts`. `puzzle` finds which earlier guesses have
to give way, or which statements rule it out, by a `search` over `sketch`es in which people can be
merged. `tidy` hands invented parts to known relatives, and `fit` keeps the tree with the least
`scandal`. `family` checks it and keeps it. `anecdote`, `answers`, `refusal` and `caption` do the
talking.
