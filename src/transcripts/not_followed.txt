$ tmp/main Ann Ben --seed 35
Great-aunt Vi has found a photograph at the back of the piano stool.

Sit down, Ann and Ben. I am Ann's great-aunt, and I keep the family tree. That
is Edna in the middle, though I can't think whose she was. The rest you must
tell me: "that is Edna's half brother", say, or "she is my cousin twice over".
Say "help" if you're stuck.

Who else is pictured, Ann?
> Tom is not my uncle

Tell me who they are, dear, and never mind who they aren't.

Who else is pictured, Ann?
> Tom is my ancestor

How far back? Say father, or great-great-grandmother, or whichever it is.

Who else is pictured, Ann?
> Tom is my half mother

There is no such relative, dear, even in this family.

Who else is pictured, Ann?
> Tom is Edna's second husband

Just say husband or wife, dear. I shall do the counting.

Who else is pictured, Ann?
> Tom is my 25th cousin

That is further than the tablecloth goes. Take it a few relatives at a time.

Who else is pictured, Ann?
> that is his son

Who do you mean, dear? Give me a name.

Who else is pictured, Ann?
> Tom is

I didn't follow that, dear. Say "help" to hear what I can.

Who else is pictured, Ann?
> statements

  1. Vi: "I am Ann's great-aunt"
  2. Vi: "that is Edna"

Who else is pictured, Ann?

That's enough for one evening. Fetch my pen, and I'll write it on the back.

WHO ELSE IS PICTURED

Pictured, all alone: Edna (in the middle), whom nobody has claimed.

There is no scandal in this photograph, whatever you may have heard.

Set down by Great-aunt Vi, with interruptions from Ann and Ben.
