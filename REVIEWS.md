# Reviews

## 2027-01-07, at 912fa3e
Every input below is typed into `tmp/main Ann Ben --seed 1`.

**Tried.** By hand: descriptions, odd names, swapped and reused names, question marks, odd statement
numbers, 24th cousins, CRLF and invalid UTF-8, and the program's output as its input. About 100,000
random evenings of up to 32 lines, with corrections, `undo` and `take back`, gave no panic. Up to 30,000
more compared the tree before and after each line, and found no old name coming back, and nothing that
NOTES.md rules out. In 3,000 tangled evenings of 25 to 70 lines, no reply took over 10 seconds.

### Bugs
**1. What's said between a description and "is" is accepted, and isn't made true.**

    the man with the tuba married Edna and is my uncle
    who is Edna's husband?
    Hector is Edna's brother

- Right: Vi either marries him to Edna, or says that she can't follow the first line. SPEC.md says that
  each accepted relationship stays true. She does marry them for `the man with the ferret married Edna
  and is my uncle`, and for `the man in the hat is my uncle and married Edna`.
- Seen: "Oh, that's Hector, the man with the tuba married Edna and." It's statement 3, in full. Then "I've
  not heard of Edna's husband. Yet.", and "Quite right." to his being her brother. The caption has "Hector
  (the man with the tuba married Edna and)".
- Likewise, `the man with the tuba, my uncle, is Tom` is accepted, and leaves Tom no relation of Ann's.
  `the man in the hat, Tom, is my uncle` gets "Oh, that's Hector, the man in the hat, Tom,.", and she
  has never heard of Tom.

**2. Once an old name is somebody else's, a description that uses it is taken the wrong way.** Here two
names were the wrong way round, and the players swap them:

    Tom is 40
    Joe is 30
    the man behind Tom is Bill
    the man behind Joe is Fred
    Tom is called Sam
    Joe is called Tom
    Sam is called Joe
    caption
    the man behind Tom is my uncle

- Right: the uncle is Fred. The caption has just said "Fred (the man behind Tom)" and "Bill (the man
  behind Joe)", and players can use a new name at once. NOTES.md lets the old wording pick out its
  person too, but that can't be at the cost of the person whom Vi now describes in those words.
- Seen: "Why, that's Bill, whom we've met already.", and Bill becomes Ann's uncle.
- Likewise, after `Tom is 40`, `Joe is 30`, `the man behind Tom is Bill`, `Tom is called Sam` and `Joe is
  called Tom`, the line `the man behind Tom is Fred` gets "Oh, that's Fred, the man behind Sam." The caption
  says so too. He's behind Tom, and nobody has put this Tom's name right.

**3. A possessive in a description is taken for "is", and the next word for a name.**

    the girl on Edna's knee, aged 2, is my mother

- Right: a girl with a name of Vi's, described as "the girl on Edna's knee", or else "I lost you".
  README.md takes an unfamiliar word for a name only where a name belongs.
- Seen: "Oh, that's Knee, the girl on Edna. Ann was born to Knee and Hector", and the caption has "Knee
  (the girl on Edna)". `the man on Edna's left, he is my uncle` adds a man called Left.

### For the owner to decide
README.md or NOTES.md names each of these gaps, but a player could be hurt by them.
- **Quoted statements keep old names, so a refusal can seem to contradict itself.** After `Tom is Edna's
  father`, `Joe is Edna's son` and the swap above, `Tom is Edna's father` is refused, and what stands in
  the way is `3. Ann: "Tom is Edna's father"`. Nothing shows that this Tom is now Joe.
- **One of Vi's inventions can keep a pictured person from their real name.** After `that is Edna's
  brother`, `Hector is called Basil` gets "I have somebody else down as Basil, dear." She made Basil up,
  and he can't be renamed, as he isn't in the picture.
- **An old name can stay in the caption.** After `Tom is called Sam`, it still has "the man between tom
  and edna" and "the MAN BEHIND TOM". And `Rose is called Mary` changes too much: "the lady in the Mary
  garden".
- **Vi can fail to decide a plain remark,** such as `Pat is Edna's sister`. That happened 13 times in the
  3,000 tangled evenings, never before the 35th line, and she said so each time.
