$ tmp/main --seed 32
Great-aunt Vi has found a photograph at the back of the piano stool.
Now, who have I got here? Give me your names, all on one line.
> Tom is Edna's son
No name that I can use? Then I shall call you Ducky.

Sit down, Ducky. I am Ducky's great-aunt, and I keep the family tree. That is
Edna in the middle, though I can't think whose she was. The rest you must tell
me: "that is Edna's half brother", say, or "she is my cousin twice over". Say
"help" if you're stuck.

Who else is pictured, Ducky?

Oh, that's Tom, half hidden by the pony. Edna married Ulysses, and along came
Tom. When the chimney caught fire, Tom saved the piano and Edna saved the
pudding, and we know who was thanked.

Who else is pictured, Ducky?
> that is my aunt

Oh, that's Honoria, looking at the wrong camera. Ducky's mother was Thomasina,
who went to Belgium once, by mistake. Thomasina had a sister, Honoria. Honoria
and Thomasina were both barred from the flower show, and only one of them had
entered. That makes Honoria my niece.

Who else is pictured, Ducky?
> statements

  1. Vi: "I am Ducky's great-aunt"
  2. Vi: "that is Edna"
  3. Ducky: "Tom is Edna's son"
  4. Ducky, of Honoria: "that is my aunt"

Who else is pictured, Ducky?

That's enough for one evening. Fetch my pen, and I'll write it on the back.

WHO ELSE IS PICTURED

From left to right: Tom (half hidden by the pony), Edna's son; Edna (in the
middle), Tom's mother; and Honoria (looking at the wrong camera), Ducky's
aunt.

Not pictured: Thomasina, Honoria's sister, who went to Belgium once, by
mistake.

There is no scandal in this photograph, whatever you may have heard.

Set down by Great-aunt Vi, with interruptions from Ducky.
