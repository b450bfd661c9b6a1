$ tmp/main Ann Ben --seed 34
Great-aunt Vi has found a photograph at the back of the piano stool.

Sit down, Ann and Ben. I am Ann's great-aunt, and I keep the family tree. That
is Edna in the middle, though I can't think whose she was. The rest you must
tell me: "that is Edna's half brother", say, or "she is my cousin twice over".
Say "help" if you're stuck.

Who else is pictured, Ann?
> Tom was born in 1890

Oh, that's Tom, pretending to read. Now somebody must tell me whose Tom was.

Who else is pictured, Ben?
> Joe was born in 1905

Oh, that's Joe, half hidden by the pony. Now somebody must tell me whose Joe
was.

Who else is pictured, Ann?
> Joe is Tom's son

No, dear. Then the ages wouldn't add up (a parent is 16 at the least, and
nobody is photographed unborn). This stands in the way:
  3. Ann: "Tom was born in 1890"
  4. Ben: "Joe was born in 1905"

Who else is pictured, Ben?
> Bill was born in 1906

Oh, that's Bill, about to sneeze. Now somebody must tell me whose Bill was.

Who else is pictured, Ann?
> Bill is Tom's son

Quite right. Tom married Jemima, and along came Bill. Bill taught Tom to waltz
in the coal shed, which is why both of them turned so sharply.

Who else is pictured, Ben?
> Joe is Bill's twin brother

No, dear. Then the ages wouldn't add up (a parent is 16 at the least, and
nobody is photographed unborn). This stands in the way:
  4. Ben: "Joe was born in 1905"
  5. Ben: "Bill was born in 1906"

Who else is pictured, Ann?
> Joe is Bill's elder cousin

Quite right. Bill's mother was Jemima. Jemima had a sister, Eudora, who
counted the spoons after visitors. Eudora married Ignatius, and along came
Joe. Joe painted Eudora in oils, and it hung in the hall for years as a view
of Snowdon. That makes Joe Tom's nephew by marriage.

Who else is pictured, Ben?

That's enough for one evening. Fetch my pen, and I'll write it on the back.

WHO ELSE IS PICTURED

From left to right: Tom (pretending to read), born in 1890, Bill's father;
Edna (in the middle), whom nobody has claimed; Joe (half hidden by the pony),
born in 1905, Bill's cousin; and Bill (about to sneeze), born in 1906, Tom's
son.

Not pictured: Eudora, Joe's mother, who counted the spoons after visitors.

There is no scandal in this photograph, whatever you may have heard.

Set down by Great-aunt Vi, with interruptions from Ann and Ben.
