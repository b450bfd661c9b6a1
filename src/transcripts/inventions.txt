$ tmp/main Ann Ben --seed 1
Great-aunt Vi has found a photograph at the back of the piano stool.

Sit down, Ann and Ben. I am Ann's great-aunt, and I keep the family tree. That
is Edna in the middle, though I can't think whose she was. The rest you must
tell me: "that is Edna's half brother", say, or "she is my cousin twice over".
Say "help" if you're stuck.

Who else is pictured, Ann?
> Tom is Edna's half brother

Oh, that's Tom, looking at the wrong camera. Edna's mother was Araminta, who
wore two hats in winter. Araminta had Edna with Hector, and Tom with Basil.
Tom once rowed Edna across the estuary to avoid a christening.
Yes, Araminta married twice, but it was perfectly proper, as Hector was
mislaid on a walking tour.

Who else is pictured, Ben?
> Joe is Araminta's brother

Oh, that's Joe, in the borrowed hat. Araminta and Joe were both born to
Hortense and Cuthbert, who knew a bishop. Araminta dared Joe to ride the tea
trolley down Chapel Hill. You can still see the mark on the bank. That makes
Joe Edna's uncle.

Who else is pictured, Ann?
> Rose is Edna's mother

No, dear. Then Araminta and Rose would be the same person. This stands in the
way:
  4. Vi: "Araminta is Edna's mother"

Who else is pictured, Ben?
> Bill is Edna's father

Oh, that's Bill, standing on a box. When I said Hector I meant Bill, of
course. Edna was born to Bill and Araminta. Bill sold Edna a goat, and it
walked home so often that they called it a subscription. That makes Bill
Araminta's husband.

Who else is pictured, Ann?
> who are Edna's parents?

That would be Araminta and Bill.

Who else is pictured, Ann?
> statements

  1. Vi: "I am Ann's great-aunt"
  2. Vi: "that is Edna"
  3. Ann: "Tom is Edna's half brother"
  4. Vi: "Araminta is Edna's mother"
  5. Ben: "Joe is Araminta's brother"
  6. Ben: "Bill is Edna's father"

Who else is pictured, Ann?

That's enough for one evening. Fetch my pen, and I'll write it on the back.

WHO ELSE IS PICTURED

From left to right: Tom (looking at the wrong camera), Edna's half brother;
Edna (in the middle), Araminta's daughter; Joe (in the borrowed hat),
Araminta's brother and Edna's uncle; and Bill (standing on a box), Edna's
father.

Not pictured: Araminta, Joe's sister, who wore two hats in winter; and
Cuthbert, Araminta's father, who knew a bishop.

The family would be obliged if nobody mentioned that Araminta married twice.

Set down by Great-aunt Vi, with interruptions from Ann and Ben.
