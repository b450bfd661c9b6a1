$ tmp/main Ann Ben --seed 36
Great-aunt Vi has found a photograph at the back of the piano stool.

Sit down, Ann and Ben. I am Ann's great-aunt, and I keep the family tree. That
is Edna in the middle, though I can't think whose she was. The rest you must
tell me: "that is Edna's half brother", say, or "she is my cousin twice over".
Say "help" if you're stuck.

Who else is pictured, Ann?
> Tmo is Edna's brother

Oh, that's Tmo, looking at the wrong camera. Edna and Tmo were both born to
Georgiana and Ambrose, who played the cornet, though asked not to. Tmo and
Edna were both barred from the flower show, and only one of them had entered.

Who else is pictured, Ben?
> the man behind Tmo is Bill

Oh, that's Bill, the man behind Tmo. Now somebody must tell me whose Bill was.

Who else is pictured, Ann?
> Tmo is called Tom

Tom, of course. I can't think why I said Tmo.

Who else is pictured, Ann?
> the man behind Tom is my uncle

Why, that's Bill, whom we've met already. Ann's mother was Thomasina, who
cheated at patience. Thomasina had a brother, Bill. Bill and Thomasina took
the wrong train to a wedding, and stayed for the speeches at another. That
makes Bill my nephew.

Who else is pictured, Ben?
> the man behind Tmo is 60

Why, that's Bill, whom we've met already.

Who else is pictured, Ann?
> statements

  1. Vi: "I am Ann's great-aunt"
  2. Vi: "that is Edna"
  3. Ann: "Tmo is Edna's brother" (Tmo is now Tom)
  4. Ben: "the man behind Tmo is Bill"
  5. Ann, of Bill: "the man behind Tom is my uncle"
  6. Ben, of Bill: "the man behind Tmo is 60"

Who else is pictured, Ann?

That's enough for one evening. Fetch my pen, and I'll write it on the back.

WHO ELSE IS PICTURED

From left to right: Tom (looking at the wrong camera), Edna's brother; Edna
(in the middle), Tom's sister; and Bill (the man behind Tom), aged 60, Ann's
uncle.

Not pictured: Thomasina, Bill's sister, who cheated at patience; and Ambrose,
Edna's father, who played the cornet, though asked not to.

There is no scandal in this photograph, whatever you may have heard.

Set down by Great-aunt Vi, with interruptions from Ann and Ben.
