$ tmp/main Ann Ben --seed 1
Great-aunt Vi has found a photograph at the back of the piano stool.

Sit down, Ann and Ben. I am Ann's great-aunt, and I keep the family tree. That
is Edna in the middle, though I can't think whose she was. The rest you must
tell me: "that is Edna's half brother", say, or "she is my cousin twice over".
Say "help" if you're stuck.

Who else is pictured, Ann?
> Tom is Edna's cousin

Oh, that's Tom, looking at the wrong camera. Edna's mother was Araminta, who
wore two hats in winter. Araminta had a sister, Hortense, who knew a bishop.
Hortense married Hector, and along came Tom. Tom once rowed Hortense across
the estuary to avoid a christening.

Who else is pictured, Ben?
> Jane is Edna's cousin

Oh, that's Jane, in the borrowed hat. Edna's mother was Araminta. Araminta had
a sister, Hortense. Hortense married Hector, and along came Jane. Hortense
dared Jane to ride the tea trolley down Chapel Hill. You can still see the
mark on the bank. That makes Jane Tom's sister.

Who else is pictured, Ann?
> Tom married Jane

Quite right. I guessed wrong before: Jane's parents were really Ursula and
Basil. Jane married Tom. Tom sold Jane a goat, and it walked home so often
that they called it a subscription.

Who else is pictured, Ben?
> how is Jane related to Tom?

Jane is Tom's wife. Tom married Jane.

Who else is pictured, Ben?
> is Tom Jane's brother?

Not as I have it. Tom is Jane's husband. Jane married Tom.

Who else is pictured, Ben?
> tree

Here is the tree. A star means that you have only my word for them.
  Queenie* = Cuthbert*: Vi, Honoria*
  Rosamund* = Crispin*: Araminta*, Hortense*
  Wilhelmina* = Leopold*: Cornelius*, Ursula*
  Honoria* = Thaddeus*: Dorcas*
  Araminta* = Cornelius*: Edna
  Hortense* = Hector*: Tom
  Ursula* = Basil*: Jane
  Dorcas* = Ebenezer*: Ann
  Tom = Jane

Who else is pictured, Ben?

That's enough for one evening. Fetch my pen, and I'll write it on the back.

WHO ELSE IS PICTURED

From left to right: Tom (looking at the wrong camera), Edna's cousin and
Jane's husband; Edna (in the middle), Tom's cousin; and Jane (in the borrowed
hat), Edna's cousin.

Not pictured: Araminta, Edna's mother, who wore two hats in winter; and
Hortense, Tom's mother, who knew a bishop.

There is no scandal in this photograph, whatever you may have heard.

Set down by Great-aunt Vi, with interruptions from Ann and Ben.
