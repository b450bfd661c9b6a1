# Reviews

## 2027-01-07, at 912fa3e
Every input below is typed into `tmp/main Ann Ben --seed 1`.

**Tried.** By hand: descriptions, odd names, swapped and reused names, question marks, odd statement
numbers, 24th cousins, CRLF and invalid UTF-8, and the program's output as its input. About 100,000
random evenings of up to 32 lines, with corrections, `undo` and `take back`, gave no panic. Up to 30,000
more compared the tree before and after each line, and found no old name coming back, and nothing that
NOTES.md rules out. In 3,000 tangled evenings of 25 to 70 lines, no reply took over 10 seconds.

### Bugs
**1. What's said between a description and "is" is accepted, and isn't made true.**

    the man with the tuba married Edna and is my uncle
    who is Edna's husband?
    Hector is Edna's brother

- Right: Vi either marries him to Edna, or says that she can't follow the first line. SPEC.md says that
  each accepted relationship stays true. She does marry them for `the man with the ferret married Edna
  and is my uncle`, and for `the man in the hat is my uncle and married Edna`.
- Seen: "Oh, that's Hector, the man with the tuba married Edna and." It's statement 3, in full. Then "I've
  not heard of Edna's husband. Yet.", and "Quite right." to his being her brother. The caption has "Hector
  (the man with the tuba married Edna and)".
- Likewise, `the man with the tuba, my uncle, is Tom` is accepted, and leaves Tom no relation of Ann's.
  `the man in the hat, Tom, is my uncle` gets "Oh, that's Hector, the man in the hat, Tom,.", and she
  has never heard of Tom.

**2. Once an old name is somebody else's, a description that uses it is taken the wrong way.** Here two
names were the wrong way round, and the players swap them:

    Tom is 40
    Joe is 30
    the man behind Tom is Bill
    the man behind Joe is Fred
    Tom is called Sam
    Joe is called Tom
    Sam is called Joe
    caption
    the man behind Tom is my uncle

- Right: the uncle is Fred. The caption has just said "Fred (the man behind Tom)" and "Bill (the man
  behind Joe)", and players can use a new name at once. NOTES.md lets the old wording pick out its
  person too, but that can't be at the cost of the person whom Vi now describes in those words.
- Seen: "Why, that's Bill, whom we've met already.", and Bill becomes Ann's uncle.
- Likewise, after `Tom is 40`, `Joe is 30`, `the man behind Tom is Bill`, `Tom is called Sam` and `Joe is
  called Tom`, the line `the man behind Tom is Fred` gets "Oh, that's Fred, the man behind Sam." The caption
  says so too. He's behind Tom, and nobody has put this Tom's name right.

**3. A possessive in a description is taken for "is", and the next word for a name.**

    the girl on Edna's knee, aged 2, is my mother

- Right: a girl with a name of Vi's, described as "the girl on Edna's knee", or else "I lost you".
  README.md takes an unfamiliar word for a name only where a name belongs.
- Seen: "Oh, that's Knee, the girl on Edna. Ann was born to Knee and Hector", and the caption has "Knee
  (the girl on Edna)". `the man on Edna's left, he is my uncle` adds a man called Left.

### For the owner to decide
README.md or NOTES.md names each of these gaps, but a player could be hurt by them.
- **Quoted statements keep old names, so a refusal can seem to contradict itself.** After `Tom is Edna's
  father`, `Joe is Edna's son` and the swap above, `Tom is Edna's father` is refused, and what stands in
  the way is `3. Ann: "Tom is Edna's father"`. Nothing shows that this Tom is now Joe.
- **One of Vi's inventions can keep a pictured person from their real name.** After `that is Edna's
  brother`, `Hector is called Basil` gets "I have somebody else down as Basil, dear." She made Basil up,
  and he can't be renamed, as he isn't in the picture.
- **An old name can stay in the caption.** After `Tom is called Sam`, it still has "the man between tom
  and edna" and "the MAN BEHIND TOM". And `Rose is called Mary` changes too much: "the lady in the Mary
  garden".
- **Vi can fail to decide a plain remark,** such as `Pat is Edna's sister`. That happened 13 times in the
  3,000 tangled evenings, never before the 35th line, and she said so each time.

## 2027-01-07, second review, at 6a9b7e2
Every input below is typed into `tmp/main Ann Ben --seed 1`. The code is the same as in the review above.

**Tried.** By hand: everyday ways of wording a remark, dates and ages, questions, "N times over" up to the
limit, players' names, and a closed or piped input. In about 165,000 random evenings of up to 9 remarks,
Vi's last anecdote, her account of how two people are related, and the remarriages in her caption agreed
with her `tree`. About 180,000 shorter ones tried other orders and added remarks, to look for needless
scandal or a sex that goes against a name. There was no panic, and the slowest reply by hand took 6 seconds.

### Bugs
**1. "My brother Tom's son" is taken for my brother, who is also Tom's son.**

    that is my brother Tom's son
    caption

- Right: the stranger is Ann's nephew and Tom is her brother, or else Vi says that she can't follow, as
  she does for `that is the son of my aunt Rose`. NOTES.md says that she doesn't follow a remark that may
  turn to somebody else.
- Seen: "Ann and Hector were both born to Araminta and Tom." The caption has Hector as "Ann's brother and
  Tom's son", and "Tom, Ann's father".
- Likewise, true remarks are refused, at the cost of a turn. `that is my uncle Tom's wife` gets "Then
  somebody would be both a man and a woman. That one falls over all by itself." After `Tom is my brother`
  and `pass`, `Joe is my brother Tom's son` gets "Then somebody would be their own ancestor", and she cites
  "Tom is my brother", which doesn't stand in its way.

**2. For a step-relative, Vi marries two women when nothing calls for it.**

    that is Edna's stepmother

- Right: the stepmother married Edna's father. NOTES.md says "Other things being equal, she doesn't guess
  at a same-sex marriage", and that tree has just as many people and as much scandal. It's the one that
  she gives if `that is Edna's father` comes first.
- Seen: "Edna's mother was Hortense, who wore two hats in winter. Hortense also married Araminta."
- Likewise, `that is Edna's stepson` gets "Edna married Araminta", `that is my stepson` gets "Ann married
  Araminta", and `that is Edna's stepsister` marries the two mothers. Each did so with all 20 seeds tried.

**3. In "married X and Y", the subject becomes Y.**

    Joe married my mother and my aunt
    who is Joe?

- Right: Joe has two wives, as he does for `Joe married my mother and married my aunt`, or else Vi can't
  follow, by the same rule as in 1. Nothing here says that Joe *is* anybody.
- Seen: "Hector had a sister, Joe", and then "Joe is Ann's stepmother and aunt."
- Likewise, `Tom married Rose and her sister` makes Tom "Rose's wife and Edna's sister". After `Tom is my
  uncle`, it's refused, because "somebody would be both a man and a woman".

**4. A date of birth adds a man named after the month.**

    Tom is my uncle
    he was born 3 May 1890
    caption

- Right: Tom was born in 1890, or else "I lost you", as for `Tom was born 3 May 1890`. README.md takes an
  unfamiliar word for a name only where a name belongs.
- Seen: "Oh, that's May, in the borrowed hat." The caption has "May (in the borrowed hat), born in 3, aged
  1890", and no date for Tom. `that is my uncle, born 3 May 1890` gives an uncle May with the same dates.

### For the owner to decide
- **A second person after "and her" is folded into the first.** `that is my aunt and her daughter` points
  at one woman, who is Edna's daughter, so Edna becomes Ann's grandmother. `that is my cousin and her
  husband` marries the cousin to Edna. That follows NOTES.md's rule for "her", but a player most likely
  meant two people, and would expect "One at a time, dear."
- **"From left to right" ignores where the players said that people are.** After `the man on the right is
  my uncle` and `the woman on the left is my aunt`, the caption has "From left to right: Hector (the man
  on the right)", then Edna, and then "Hortense (the woman on the left)".
- **Every age is an age in the photograph, even a player's,** and neither README.md nor NOTES.md says so.
  After `Tom is my grandfather` and `Tom is 5`, Ann's `I am 30` is refused.
- **Ordinary words become names,** as README.md warns, and can make a second of somebody known. After `Tom
  is Edna's brother`, `Then Tom is my uncle` adds a man called Then Tom. `Poor Tom is 40` adds Poor Tom, and
  `Tom married again` marries him to Again. The other way round, `Old Tom is Little Tom's father` is
  refused, as "somebody would be their own ancestor".
- **Speaking to Vi at the end of a remark makes it about her.** `that is my mother, Vi` puts Vi in the
  picture as Ann's mother, though `goodnight, Vi` is understood.
- **Three remarks are enough for needless scandal,** a gap that README.md names. `Tom is Joe's half
  brother`, `Fred is Jill's half brother` and `Fred is Tom's half brother` have Araminta marry three times.
  With the first said last, she marries twice. Order mattered in about 115 of 86,000 short evenings.
