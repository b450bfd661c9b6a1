# Notes

## Open questions about the spec
None.

## Rules that must always hold
1. Nobody becomes their own ancestor.
2. Every parent is older than their child.
3. What Vi has accepted stays true until it's taken back, and what she refuses stays out of the tree
   while the statements that she cited stand.
4. When Vi refuses a claim, the statements that she cites really stand in its way, and she cites
   none that doesn't. Each is cited by its own number, in its own words.
5. Vi reuses the relatives that she knows before she invents a marriage.
6. What Vi says about how two people are related is true in her tree.
7. When Vi has asked whose somebody was, an answer about "he" or "she" that fits them never adds a
   stranger to the picture.
8. A line that Vi doesn't take as a remark leaves the tree, the statements and the turn as they were,
   except that "pass" gives up the turn, and that "take back" and "undo" do as they say. Putting a name
   right changes the tree only as far as the sex that the name suggests calls for.
9. A remark that only points never adds scandal when somebody in the picture is already that relative
   and fits it with none.
10. A line that ends in a question mark, or in "?!" or the like, never changes the tree or the
    statements. If it would be a remark, take one back or put a name right, Vi says only "Are you asking
    me or telling me, dear?"
11. A statement that has been taken back never stands in the way of a remark, and leaves nobody in the
    tree or the caption whom the rest don't need.
12. When one is taken back, every other statement stays true, about the same people, with its own number
    and words. No number is ever used again.
13. Putting a name right adds nobody to the picture, and takes nobody out of it.
14. Vi never goes back to a name that has been put right, of her own accord.
15. A name in a listed statement means the person who has it now, unless it's inside a description or
    the note says who is meant.
16. Vi never guesses at a same-sex marriage when another would do as well for a step-relative, even if
    she has to change an earlier guess. Other things being equal, she guesses at none elsewhere, even in
    picking a stranger's sex. She does if it saves scandal, and a statement can always call for one.

## Other rules

### Starting
- The evening opens with two statements of Vi's: she is the first player's great-aunt, and Edna is a
  woman in the picture.
- No player can be called Vi. With no names, there's one player, Ducky. A line that Vi can follow, or
  that gets "One at a time" or "Are you asking me", gets its usual reply even in place of the names.

### Reading a line
- A remark is about one person. Vi says only "One at a time, dear." if its subject is "these", "those" or
  "both", or is given a plural relationship. If she follows the rest, she also says so when a relationship
  comes straight after "and", and either begins with "her" or "his", or is next after "married" and a
  person: "that is my aunt and her daughter", "Joe married my mother and my aunt". She's lost at any other
  remark that may turn to somebody else, such as "Tom married Rose, Edna's sister", "that is Tom and Rose's
  son", "he is my uncle and she is 40", "that is my brother Tom's son", "the man who married Edna is Tom"
  or "the man in the hat, Tom is my uncle".
- Vi takes no denials, such as "Tom is not my uncle", and no line that spans more than 50 steps from
  relative to relative.
- She passes over small talk anywhere in a line: oh, well, probably, maybe, perhaps, possibly, okay, ok,
  yes and the like. She passes over an opening "that's right" too, if a remark comes next. With none, as in
  "that's right, Edna's brother", she's lost at "right", unless it's spelled "Right", as a name is.
- Different names are different people, and capitals don't matter. So "he is Tom" after Vi's "that's
  Hector" adds a second man. She drops "Aunt", "Old", "Little" and the like before a name, so Old Tom and
  Little Tom are one person.
- These are never names, not even a player's: these, those, both, none, nobody, somebody, someone,
  anybody, anyone, everybody, everyone, and a word that opens a question, such as "where". Where a name
  belongs, Vi is lost at the word, unless she says "One at a time".
- A description ends at its verb, at "married" and a person, or at a comma that's followed by just a name,
  a relationship or an age, and it never ends in a comma. Vi makes the rest true, or says that she's lost.
  So she hears all of "the man in the hat, Tom, is my uncle", while "the tall, thin man" and "the man
  between Tom, Rose and Edna" are only descriptions. An uncommon name needs its capital there.
- "Elder", "little", "twin" and the like compare the ages of two siblings, cousins or spouses. Before
  any other relative, as in "Edna's elder daughter", they say nothing that Vi keeps.

### Who is meant
- Whoever is pointed at, or is a remark's new subject, is in the picture, and so was born by the time
  it was taken. Someone who is only named as a relative isn't.
- A description that's used again, word for word, means the same person, unless the remark names
  another. "That" or "this" with one word, as in "that man", only points, and isn't a description.
- "The man", "that lady", "the one" or the like, followed by just the words that Vi has used for somebody
  who is still in the picture, means that person, as if they had been named. It doesn't if she takes them
  for the other sex than the noun's, if the remark names another, or if a player has used that description
  already. Of several, it's the latest to get those words who fits. Only the noun can rule somebody out,
  so "the one in the borrowed hat is my uncle" is about Rose if she wears it, and makes her a man.
- "She is also", "her" and "his" mean the latest earlier subject whose sex fits. After "married", though,
  "her cousin" or "a cousin of hers" is the subject's own, unless Vi takes the subject for the other sex,
  going first by the remark, and then by her tree or their name. That pronoun gives the subject no sex.
- When Vi ends with "tell me whose Tom was", her question stands until she next accepts a remark. Until
  then, a line that begins "he is" or "he married" is heard as "he is also", even if that gets it
  refused. It's no answer if it begins otherwise or names its subject, or if she takes Tom for the other
  sex. Her opening words about Edna aren't such a question.
- A stranger is the first of these who fits: somebody so related who was spoken of but not yet seen, a
  new face with a name of Vi's, or anyone at all, so "that is Edna's son's mother" is Edna. She takes
  another if that saves going against a name: if Tom is Rose's son, "that is Tom's mother" is Rose, though
  Rose could be his father. She only refuses a stranger who could be nobody, new or known.
- Rule 9 is for a remark with no name or description, and covers those in the room too. Of several, Vi
  takes the one whose name came up first. So "that is Edna's brother", said twice, gives two brothers, but
  a second wife needs a name or a description.

### The family
- Any two people may marry, unless one descends from the other or from a parent of the other. Marriages
  have no order, so "second husband" isn't understood, and "ex-wife" means wife.
- A brother or sister has both parents in common, and a half one exactly one. A cousin is a first
  cousin. An aunt, uncle, niece or nephew may be one by marriage. "Twice over" means in at least two
  ways.
- Ages are in whole years, so twins are the same age, and "older" means by a year or more.
- Scandal counts 2 for each extra marriage, 3 for distant cousins who marry, 5 for first cousins, and
  8 for marrying both a person and their descendant. Vi stops looking for less after a fixed amount of
  work, so the same remarks in another order now and then cost more.
- Vi guesses a sex from a name that she knows, and keeps to it even at the price of scandal, until a
  statement overrules it.
- Only the numbered statements have to stay true. Vi may revise her own guesses. She says so, but
  needn't announce a change of sex: if Tom is Ann's son and then Rose is his mother, Ann becomes his
  father without comment.
- Once a remark names one of Vi's inventions, she makes a numbered statement of who they are, even if
  she then refuses the remark. Until then she may rename, move or forget them.
- An excuse stays with its person after the scandal has gone, as a quirk does. So the caption may still
  say that Hector was mislaid on a walking tour, though his wife now married once.
- If several seconds' work doesn't decide a remark, Vi says that she can see neither how it could be
  true nor why not, lists the statements that she keeps tripping over, and doesn't accept it.

### Taking back
- "Undo" goes back a remark at a time, and a pass isn't one. If Vi never accepted the remark, she says "I
  never wrote that down, dear.", and only the turn changes.
- Statements 1 and 2 get "I know what I know, dear." With no such statement standing, or nothing to
  undo, it's "There's nothing there to take back, dear." Neither changes anything.
- Vi lists each statement that goes, in number order, and then any names that have gone, in the order
  that they came up. She says no more, even if she changes a guess, and uses up no name, pose or story.
- Whenever a statement goes, so does each of Vi's own, after the first two, whose subject no other
  standing statement mentions, until there are no more such.
- If a player's statement was the first to mention somebody and put them in the picture, they stay there
  while a standing statement mentions them. Unless another puts them there, Vi adds "that is Tom", which
  can be taken back too. It doesn't make him the subject for "his".
- The tree keeps no marriage or parentage that the standing statements don't need. So Rose stops being
  Edna's mother when that's taken back, even if Rose stays and Edna needs a mother. A scandal that only
  that statement caused goes. So does a guess that it forced on Vi, if she can now do with fewer
  inventions or marriages. She keeps any other guess, unless it's a longer way to a relative than she needs.
- Somebody whom no standing statement mentions leaves the picture, and loses any name that a player gave.
  They stay only as an invention, if the rest need one in their place. Otherwise, whoever stays keeps
  their name, pose and quirk. An invention whose sex has to change is forgotten.
- "Undo" also restores the guesses, and names of Vi's, that the remark made her change, unless something
  has been taken back by number since that remark. She only thinks again about that earlier tree if one
  of her own statements that it had to fit has gone.
- Sexes, ages, descriptions, "her" and "his", and the question "whose Tom was" go by the standing
  statements alone. So that question stands again if the latest standing remark is one that led to it,
  a remark that's made again is judged afresh, and a name that has gone is free for players to use.

### Putting a name right
- Vi says only "Walter, of course. I can't think why I said Hector." It isn't a remark, so it gets no
  number, and "undo" passes over it. She needs the old name, and doesn't follow "he is called Walter".
- The person, who may be Edna, keeps their place, pose and quirk, and Vi's question about them stands.
  The new name counts as one that a player gave, and as having come up when the old one did. Vi uses up
  none of her names, poses or stories.
- These change nothing, and the first that applies is her reply. Somebody unknown gets "I don't believe
  we've had any Zed, dear." Vi, a player (even as "I" or "you") or anybody who isn't in the picture gets
  "I only put names to faces, dear." The name that they have, whatever its capitals, gets "Quite right."
  Anybody else's, even an invention's, gets "I have somebody else down as Edna, dear."
- Vi uses the new name everywhere but in a statement's quoted words. That includes "Ann, of Walter", the
  help's Edna, and a player's description such as "the man behind Hector", which then picks out its
  person either way. There, a name needs its capital unless it comes straight after "behind" or the like.
- Wherever a statement is listed, Vi's own too, it's followed by a note: "(Tom is now Joe, Edna is now
  Mabel)". That has each name in the words whose person is now called something else, once, in the order
  of the words, with Vi's capitals and only the latest name. A name inside a description gets none.
  What's rubbed out has the note that it had just before.
- Vi guesses their sex from the new name as from any other, so "Kim" leaves it open. Without a word, she
  forgets an invention whose sex has to change. She only changes a marriage or a parentage to suit more
  names, to be rid of a scandal that the old name forced on her, or for rule 16.
- The old name is free for players to use. "Undo" doesn't restore a name that somebody has been given in
  putting theirs right, or a guess that goes against the new name. An invention who is left without a
  name gets a fresh one. So does one whom Vi only thought of to suit the new name, once an earlier remark
  is undone.
