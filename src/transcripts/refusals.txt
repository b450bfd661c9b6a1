$ tmp/main Ann Ben --seed 33
Great-aunt Vi has found a photograph at the back of the piano stool.

Sit down, Ann and Ben. I am Ann's great-aunt, and I keep the family tree. That
is Edna in the middle, though I can't think whose she was. The rest you must
tell me: "that is Edna's half brother", say, or "she is my cousin twice over".
Say "help" if you're stuck.

Who else is pictured, Ann?
> Rose is Edna's mother

Oh, that's Rose, in somebody else's coat. Edna was born to Rose and Ambrose,
who once bit a dentist. Rose did an impression of Edna so good that the dog
never knew whom to follow.

Who else is pictured, Ben?
> Mary is Edna's mother

No, dear. Then Rose and Mary would be the same person. This stands in the way:
  3. Ann: "Rose is Edna's mother"

Who else is pictured, Ann?
> Tom is Rose's father

Oh, that's Tom, with eyes shut. Rose was born to Tom and Octavia, who counted
the spoons after visitors. Tom proposed a toast to Rose that went on so long
the ice swan became a duck. That makes Tom Edna's grandfather.

Who else is pictured, Ben?
> Edna is Tom's mother

No, dear. Then somebody would be their own ancestor. This stands in the way:
  3. Ann: "Rose is Edna's mother"
  4. Ann: "Tom is Rose's father"

Who else is pictured, Ann?
> Tom is my aunt

No, dear. Then somebody would be both a man and a woman. This stands in the
way:
  4. Ann: "Tom is Rose's father"

Who else is pictured, Ben?
> Rose is Edna's stepmother

No, dear. Then a stepparent would be the real parent. This stands in the way:
  3. Ann: "Rose is Edna's mother"

Who else is pictured, Ann?
> I am my own grandpa

No, dear. Then somebody would be their own ancestor. That one falls over all
by itself.

Who else is pictured, Ben?
> statements

  1. Vi: "I am Ann's great-aunt"
  2. Vi: "that is Edna"
  3. Ann: "Rose is Edna's mother"
  4. Ann: "Tom is Rose's father"

Who else is pictured, Ben?

That's enough for one evening. Fetch my pen, and I'll write it on the back.

WHO ELSE IS PICTURED

From left to right: Rose (in somebody else's coat), Edna's mother; Edna (in
the middle), Rose's daughter; and Tom (with eyes shut), Rose's father and
Edna's grandfather.

Not pictured: Ambrose, Edna's father, who once bit a dentist; and Octavia,
Rose's mother, who counted the spoons after visitors.

There is no scandal in this photograph, whatever you may have heard.

Set down by Great-aunt Vi, with interruptions from Ann and Ben.
