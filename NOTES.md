# Notes

## Open questions about the spec
None.

## Rules that must always hold
1. Nobody becomes their own ancestor.
2. Every parent is older than their child.
3. What Vi has accepted stays true until it's taken back, and what she refuses stays out of the tree
   while the statements that she cited stand.
4. When Vi refuses a claim, the statements that she cites really stand in its way, and she cites
   none that doesn't. Each is cited by its own number, in its own words.
5. Vi reuses the relatives that she knows before she invents a marriage.
6. What Vi says about how two people are related is true in her tree.
7. When Vi has asked whose somebody was, an answer about "he" or "she" that fits them never adds a
   stranger to the picture.
8. A line that Vi doesn't take as a remark leaves the tree, the statements and the turn as they were,
   except that "pass" gives up the turn, and that "take back" and "undo" do as they say. Putting a name
   right changes the tree only as far as the sex that the name suggests calls for.
9. A remark that only points never adds scandal when somebody in the picture is already that relative
   and fits it with none.
10. A line that ends in a question mark never changes the tree or the statements.
11. A statement that has been taken back never stands in the way of a remark, and leaves nobody in the
    tree or the caption whom the rest don't need.
12. When one is taken back, every other statement stays true, about the same people, with its own number
    and words. No number is ever used again.
13. Putting a name right adds nobody to the picture, and takes nobody out of it.
14. Vi never goes back to a name that has been put right, of her own accord.
15. A name in a listed statement means the person who has it now, unless it's inside a description or
    the note says who is meant.
16. Vi never guesses at a same-sex marriage for a step-relative when another would do as well.

## Other rules
- The evening opens with two statements of Vi's: she is the first player's great-aunt, and Edna is a
  woman in the picture. No player can be called Vi. With no names, there's one player, Ducky.
- A remark ends the turn, whether it's accepted or refused. A line that Vi can't follow doesn't.
- Vi says only "One at a time, dear." to a remark whose subject is "these", "those" or "both", or that
  gives its subject a plural relationship, even if it's typed in place of the players' names. It counts
  as a line that she can't follow. She does follow "Tom and Rose are cousins", "they are my cousin"
  and "Joe is my grandparents' son".
- She says the same when a relationship comes straight after "and", and either begins with "her" or "his",
  or is next after "married" or "married to" and a person: "that is my aunt and her daughter", "Joe married
  my mother and my aunt". With "is" or "also" after the "and", it's about the subject, and so is "that is
  my aunt and Edna's daughter". If she's lost anyway, as in "that is Tom and his wife", she says that.
- Vi says only "Are you asking me or telling me, dear?" to a line that would be a remark, take one
  back or put a name right, but ends in a question mark, even if it's typed in place of the players'
  names. It counts as a line that she can't follow. Other punctuation may come after the mark, as in
  "?!". Before a word, it's only a pause.
- A remark is about one person. Vi doesn't follow one that may turn to somebody else, such as "Tom
  married Rose, Edna's sister", "that is Tom and Rose's son" or "he is my uncle and she is 40".
- When a name with 's comes straight after a relationship, as in "that is my brother Tom's son", Vi says
  that she lost you at the name. She follows "that is my brother Tom" and "that is my brother, Tom's son".
- Different names are different people, and capitals don't matter. So "he is Tom" after Vi's "that's
  Hector" adds a second man, and doesn't rename her stranger.
- These are never names, not even a player's: these, those, both, none, nobody, somebody, someone,
  anybody, anyone, everybody, everyone. Where a name belongs, Vi says that she lost you at the word,
  unless she says "One at a time". They can be part of a description: "the man behind everyone".
- Nor is a word that opens a question, such as "where" or "which", ever a name.
- Vi passes over small talk anywhere in a line, as if it weren't there: oh, well, probably, maybe,
  perhaps, possibly, okay, ok, yes and the like. She passes over an opening "that's right" or "that is
  right" too, if a remark comes next. So "that's right, he is my uncle" can answer her. The statement
  keeps the words as typed. With no remark after it, as in "that's right, Edna's brother", she's lost at
  "right", unless it's spelled "Right", as a name is.
- Whoever is pointed at, or is a remark's new subject, is in the picture, and so was born by the time
  it was taken. Someone who is only named as a relative isn't.
- A description that's used again, word for word, means the same person, unless the remark names
  another. "That" or "this" with one word, as in "that man", only points, and isn't a description.
- Vi is lost at "the man who married Edna is Tom", "the man married to Edna is Tom" and "the man in the
  hat, Tom is my uncle", which may turn to somebody else. "The married couple" and "the man between Tom,
  Rose and Edna" are descriptions.
- "The man", "that lady", "the one", "the person" or the like, followed by just the words that Vi has
  used for somebody, means that person, as if they had been named. It doesn't if she takes them for the
  other sex than the noun's, if the remark names another, or if a player has used that description
  already. Of several, it's the latest to get those words who fits. With anything more, as in "the
  tall man with the ferret", it's a description of the player's own. Only the noun can rule somebody
  out, so "the one in the borrowed hat is my uncle" is about Rose if she wears it, and makes her a man.
- "She is" or "he is" before a relationship points at a stranger, unless it answers Vi. "She is
  also", "her" and "his" mean the latest earlier subject whose sex fits.
- After "married", though, "her" or "his" means the subject's own, and so does "a cousin of hers". It
  doesn't if Vi takes the subject for the other sex, going first by the remark, and then by her tree or
  their name. The pronoun gives the subject no sex, and "Rose married her" still means somebody else.
- When Vi ends with "tell me whose Tom was", her question stands until she next accepts a remark.
  Until then, a line that begins "he is" or "he married" is heard as "he is also", even if that gets
  it refused. It's no answer if it names its subject, or if she takes Tom for the other sex. Her
  opening words about Edna aren't such a question. Only a line that begins with "he" or "she"
  answers her, so "Edna's brother is him" points at a stranger.
- A stranger may turn out to be someone who was spoken of but not yet seen, or, if there's no room for
  another such relative, anyone at all: "that is Edna's son's mother" is Edna. Otherwise Vi supplies a
  name. She only refuses a stranger who could be nobody, new or known, and cites what shows that.
- When a remark only points, with no name or description, and a new face would add to the scandal, Vi
  takes somebody in the picture or the room who is already so related and adds none. Of several, she
  takes the one she has known longest, which is the one whose name came up first. So "that is Edna's
  brother", said twice, gives two brothers, but a second wife needs a name or a description.
- In choosing who a stranger is, Vi doesn't go against anybody's name if she can help it. If Tom is
  Rose's son, "that is Tom's mother" is Rose, though Rose could be his father.
- Once a remark names one of Vi's inventions, she makes a numbered statement of who they are, even if
  she then refuses the remark. Until then she may rename, move or forget them.
- Only the numbered statements have to stay true. Vi may revise her own guesses. She says so, but
  needn't announce a change of sex: if Tom is Ann's son and then Rose is his mother, Ann becomes his
  father without comment.
- If several seconds' work doesn't decide a remark, Vi says that she can see neither how it could be
  true nor why not, lists the statements that she keeps tripping over, and doesn't accept it.
- Everyone has one mother and one father, who were married, and are each at least 16 years older.
- No marriage is closer than cousins: any two people may marry, unless one descends from the other or
  from a parent of the other. Marriages have no order, so "second husband" isn't understood, and
  "ex-wife" means wife.
- A brother or sister has both parents in common, and a half one exactly one. A cousin is a first
  cousin. An aunt, uncle, niece or nephew may be one by marriage. "Twice over" means in at least two
  ways.
- Scandal counts 2 for each extra marriage, 3 for distant cousins who marry, 5 for first cousins, and
  8 for marrying both a person and their descendant. Vi stops looking for less after a fixed amount of
  work, so the same remarks in another order now and then cost more.
- An excuse stays with its person after the scandal has gone, as a quirk does. So the caption may still
  say that Hector was mislaid on a walking tour, though his wife now married once.
- Vi guesses a sex from a name that she knows, and keeps to it even at the price of scandal, until a
  statement overrules it. Other things being equal, she doesn't guess at a same-sex marriage, even in
  picking a stranger's sex. She does if it saves scandal, and a statement can always call for one.
- To spare a step-relative such a marriage, she changes an earlier guess. So if Kim is Edna's stepparent
  and turns out to be a woman, Kim married Edna's father after all.
- Ages are in whole years, so twins are the same age, and "older" means by a year or more.
- "Elder", "little", "twin" and the like compare the ages of two siblings, cousins or spouses. Before
  any other relative, as in "Edna's elder daughter", they say nothing that Vi keeps.
- Vi takes no denials, such as "Tom is not my uncle", and no line that spans more than 50 steps from
  relative to relative.

### Taking back
- "Take back 4" costs no turn. "Undo" or "I take that back" takes back the latest remark not yet taken
  back, and gives the turn to whoever made it. If Vi never accepted it, she says "I never wrote that
  down, dear.", and only the turn changes. A pass isn't a remark.
- Statements 1 and 2 get "I know what I know, dear." With no such statement standing, or nothing to
  undo, it's "There's nothing there to take back, dear." Neither changes anything.
- Vi lists each statement that goes, in number order, and then any names that have gone, in the order
  that they came up. She says no more, even if she changes a guess.
- Whenever a statement goes, so does each of Vi's own, after the first two, whose subject no other
  standing statement mentions, until there are no more such.
- If a player's statement was the first to mention somebody and put them in the picture, they stay there
  while a standing statement mentions them. Unless another puts them there, Vi adds "that is Tom", which
  can be taken back too. It doesn't make him the subject for "his".
- The tree keeps no invented person, marriage or parentage that the standing statements don't need. So
  Rose stops being Edna's mother when that's taken back, even if Rose stays and Edna needs a mother. Vi
  reuses known relatives as ever, so a scandal that only that statement caused goes. So does a guess
  that it forced on her, if she can now do with fewer inventions or marriages. She keeps any other guess,
  unless it's a longer way to a relative than she now needs.
- Somebody whom no standing statement mentions leaves the picture, and loses any name that a player gave.
  They stay only as an invention, if the rest need one in their place. Otherwise, whoever stays keeps
  their name, pose and quirk. An invention whose sex has to change is forgotten.
- Vi's words for somebody who has left the picture don't pick them out.
- "Undo" also restores the guesses, and names of Vi's, that the remark made her change, unless something
  has been taken back by number since that remark. She only thinks again about that earlier tree if one
  of her own statements that it had to fit has gone.
- Sexes, ages, descriptions, "her" and "his", and the question "whose Tom was" go by the standing
  statements alone. So that question stands again if the latest standing remark is one that led to it.
- A remark that was refused or taken back is judged afresh if it's made again, and a name that has gone
  is free for players to use.
- For a given seed, Vi goes on through her names, poses and stories from where she was, and uses none up
  in taking back.

### Putting a name right
- "Hector is called Walter" or "Hector's name is Walter" gets only "Walter, of course. I can't think why
  I said Hector." It isn't a remark, so it costs no turn, gets no number, and "undo" passes over it. She
  needs the old name, and doesn't follow "he is called Walter".
- It's for anybody in the picture, even Edna. They keep their place, pose and quirk, and Vi's question
  about them stands. She uses up none of her names, poses or stories.
- These change nothing, and the first that applies is her reply. Somebody unknown gets "I don't believe
  we've had any Zed, dear." Vi, a player (even as "I" or "you") or anybody who isn't in the picture gets
  "I only put names to faces, dear." The name that they have, whatever its capitals, gets "Quite right."
- Different names are different people, so "Hector is called Edna" gets "I have somebody else down as
  Edna, dear.", and changes nothing. That's so even if the other is one of Vi's inventions.
- Wherever a statement is listed, Vi's own too, it keeps its words and is followed by a note: "(Tom is
  now Joe, Edna is now Mabel)". That has each name in the words whose person is now called something else,
  once, in the order of the words, with Vi's capitals and only the latest name. A name that's put back
  gets none, and nor does one inside a description. What's rubbed out has the note that it had just before.
- Vi uses the new name everywhere but in a statement's quoted words. That includes "Ann, of Walter", the
  help's Edna, and a player's description such as "the man behind Hector", which then picks out its
  person either way. There, a name needs its capital unless it comes straight after "behind" or the like.
- The new name counts as one that a player gave, and as having come up when the old one did.
- Vi guesses their sex from it as from any such name, so a statement overrules it, and "Kim" leaves it
  open. Without a word, she forgets an invention whose sex has to change. She only changes a marriage or
  a parentage to suit more names, to be rid of a scandal that the old name forced on her, or to have a
  step-relative marry the other parent, where the new name would make it a same-sex marriage.
- The old name is free for players to use, but Vi never gives it to anybody again. "Undo" doesn't restore
  it, or a name that somebody has been given in putting theirs right, or a guess that goes against the
  new name. An invention who is left without a name gets a fresh one. So does one whom Vi only thought of
  to suit the new name, once an earlier remark is undone.
