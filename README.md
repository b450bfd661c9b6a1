# Who Else Is Pictured

This is a game for one or more people at a terminal. You take turns to point out strangers in an old
family photograph, and Great-aunt Vi fits each into the family tree with as little scandal as she can
manage. She tells you how it came about, refuses what can't be true, and ends the evening with a long
caption for the picture.

## An evening
Run `stet build`, which writes the program to `tmp/main`, and start it with the players' names. The
players type the lines that are marked with `>`, without the mark.

```
$ tmp/main Ann Ben --seed 3
Great-aunt Vi has found a photograph at the back of the piano stool.

Sit down, Ann and Ben. I am Ann's great-aunt, and I keep the family tree. That
is Edna in the middle, though I can't think whose she was. The rest you must
tell me: "that is Edna's half brother", say, or "she is my cousin twice over".
Say "help" if you're stuck.

Who else is pictured, Ann?
> that is Edna's half brother

Oh, that's Ambrose, in the borrowed hat. Edna's mother was Isadora, who took a
hot-water bottle to funerals. Isadora had Edna with Ulysses, and Ambrose with
Leopold. Edna hid the sherry from Ambrose in the harmonium, and it never
played a true B flat again.
Yes, Isadora married twice, but it was perfectly proper, as Ulysses took a
post at a lighthouse and didn't care for visitors.

Who else is pictured, Ben?
> Ambrose is Edna's husband

No, dear. Then there would be a marriage closer than cousins. This stands in
the way:
  3. Ann, of Ambrose: "that is Edna's half brother"

Who else is pictured, Ann?
> the woman with the parasol is Rose, Ambrose's daughter

Oh, that's Rose, the woman with the parasol. Ambrose married Keziah, and along
came Rose. Rose sent Ambrose the same fruit cake every Christmas, and every
Easter it came back. That makes Rose Edna's half niece.

Who else is pictured, Ben?
> how is Rose related to Edna?

Rose is Edna's half niece. Edna's mother was Isadora. Isadora had Edna with
Ulysses, and Ambrose with Leopold. Ambrose married Keziah, and along came
Rose.

Who else is pictured, Ben?
> goodnight

That's enough for one evening. Fetch my pen, and I'll write it on the back.

WHO ELSE IS PICTURED

From left to right: Ambrose (in the borrowed hat), Edna's half brother; Edna
(in the middle), Ambrose's half sister; and Rose (the woman with the parasol),
Ambrose's daughter and Edna's half niece.

Not pictured: Isadora, Edna's mother, who took a hot-water bottle to funerals;
and Ulysses, Edna's father, who took a post at a lighthouse and didn't care
for visitors.

The family would be obliged if nobody mentioned that Isadora married twice.

Set down by Great-aunt Vi, with interruptions from Ann and Ben.
```

If you leave out the names, Vi asks for them. If you leave out the seed, her stories differ each time.

## How to play
There is no real photograph, so say whatever you like about one person at a time. Vi numbers each remark
that she accepts, and that *statement* stays true until somebody takes it back. A remark ends your turn
even if she refuses it. Asking, looking, `take back` and putting a name right cost no turn.

| To | Say |
|-|-|
| point someone out | `she is my cousin twice over`, `the man with the tuba is Tom, Edna's mother's great-nephew` |
| answer "tell me whose Tom was" | `he is Edna's brother`, which at any other time points at a stranger |
| pick someone out in Vi's own words | `the woman in the middle is my cousin`, `the one in the borrowed hat is 40` |
| add to what's known | `he is also my stepfather`, `Tom married Rose`, `Joe married his cousin`, `Tom and I are cousins` |
| give ages | `Tom is older than Edna`, `Tom is 40`, `Tom was born in 1890`, `that is his twin sister` |
| ask | `how is Tom related to me?`, `is Tom my uncle?`, `who is Tom?`, `who are Edna's cousins?` |
| look | `tree`, `statements`, `caption`, `help` |
| take back anybody's statement, apart from Vi's first two | `take back 4` |
| take back the latest remark, and let its maker go again | `undo`, `I take that back` |
| put the name of somebody in the picture right | `Hector is called Walter`, `Hector's name is Walter` |
| miss a turn, or stop | `pass`, `goodnight` (or the end of input) |

Vi knows great-, grand-, half, step, in-law, by marriage, numbered cousins, removed and twice over. If
she can't follow a line, she says so, and it's still your turn. NOTES.md has the finer rules.

## Limits
- She can take an ordinary word for a name, as in `the girl on Edna's knee, aged 2, is my mother`,
  `he was born 3 May 1890` and `Tom married again`. `undo` mends it.
- `that is my mother, Vi` is about Vi, and `Joe married my mother and a woman` makes Joe a woman.
- Every age is an age in the photograph, even a player's.
- The caption's "From left to right" ignores where the players said that people are.
- Putting a name right can change too much or too little in a description. Once the old name is somebody
  else's, `the man behind Tom` can still mean the old Tom's man.

## What is proved, and what is only tested
The proofs are about what Vi took a line to mean, and whom she took it to be about. If she misreads a
remark, she still quotes it in full, but keeps only her reading true. In a *possible family*, everyone's
parents are a married woman and man, each at least 16 years older, and no marriage is closer than
cousins. `src/meaning.stet` says so, and says what makes a statement true in one.

**These are checked as you play,** because Vi's search isn't proved. It's proved that the checks are
right and can't be skipped. A failed check would stop the program, and it's only tested that none fails.
- The tree is always a possible family in which every standing statement is true. It's proved that this
  leaves nobody their own ancestor.
- When Vi refuses a remark, no possible family has both it and the statements that she cites, whoever a
  stranger might be. Without any one of those, some possible family has the remark and the rest. If she
  says that she can't decide, the statements that she lists come with no promise.
- The words that she finds for how two people are related, such as "half brother", are true in her tree.

**These are proved** of every reply.
- An accepted remark becomes the latest statement, as it was typed and under its speaker's name. No
  statement is renumbered or reworded, and no number is used twice.
- A refusal lists just the statements that were checked, by their own numbers and words. What she
  refused never becomes true of those people while they stand.
- A remark that she doesn't accept leaves the tree alone, and adds at most statements of her own.
- Only `take back` and `undo` drop a statement. `take back 4` drops number 4 and no other of the players',
  and `undo` drops at most one of theirs. Either may drop or add Vi's own, but her first two stay.
- Putting a name right changes neither the statements nor who is in the picture.
- Only a remark, taking back or putting a name right changes the tree or the statements, and never if
  the line ends in "?". Only a remark, `undo` or `pass` moves the turn. A line that she can't follow, or
  that gets "Who do you mean?", does neither.
- She neither thinks of nor restores a name on her list of those that were put right, and none leaves
  that list.

**Everything else is only tested,** on evenings that were written by hand or generated.
- That includes how she reads a line, whom she takes a stranger, a description or a pronoun for, and
  what each word for a relative means. The proofs take those meanings from `Term.readings`.
- It includes all that she says around the facts above, such as names, reasons, notes, answers, anecdotes
  and the caption, and the rest of what taking back and putting a name right do.
- It includes that she accepts what's true of a real family, misses no relationship, reuses known
  relatives, and avoids scandal and needless same-sex marriages. Her search isn't exhaustive. In a few
  generated evenings in a hundred, she ended with more scandal than the family that the remarks came
  from. In one or two tangled ones, taking a remark back left more scandal or inventions than if it had
  never been made.

## How it works
`lines` parses a line, and `evening` works out who is meant and turns a `remark` into `facts`. Each has
its parts in a folder of the same name. `puzzle` finds which earlier guesses have to give way, or which
statements rule the remark out, by a `search` over `sketch`es in which people can be merged. `tidy` hands
invented parts to known relatives, and `fit` keeps the tree with the least `scandal`.

When `retraction` has a statement struck, `refit` takes out of the tree what the others don't need. When
`correction` has a name put right, `suit` changes the guesses that went with the old one. Like `fit`, both
`retry` earlier guesses, and end in `remarriage`, which sees to which parent a step-relative married.

`family` checks each tree and keeps it. Before a refusal stands, it has an `inquest` go through every way
that the cited statements could be so, by `deduction` from small `clues`. The inquest, `meaning` and the
tests' own definitions are kept apart from the search on purpose, so that one slip can't change both.
`anecdote`, `answers`, `refusal`, `citation` and `caption` do the talking.

To check a change, run `stet prove --thorough` and then `stet test --thorough --scripts`. The tests of
whole evenings are in a file for each topic, and play their lines through `src/playing.tests`.
