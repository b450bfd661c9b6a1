$ tmp/main --seed 31
Great-aunt Vi has found a photograph at the back of the piano stool.
Now, who have I got here? Give me your names, all on one line.
> Ann, Ben and Cy

Sit down, Ann, Ben and Cy. I am Ann's great-aunt, and I keep the family tree.
That is Edna in the middle, though I can't think whose she was. The rest you
must tell me: "that is Edna's half brother", say, or "she is my cousin twice
over". Say "help" if you're stuck.

Who else is pictured, Ann?
> that is my cousin twice over

Oh, that's Clementine, who moved. Ann's mother was Hepzibah, who pickled
everything. Hepzibah had a brother, Quentin, who ironed the newspaper. Quentin
married Philippa, and along came Clementine. Then again, Ann's father was
Cornelius, who could whistle two notes at once. Cornelius had a sister,
Philippa. Philippa married Quentin, and along came Clementine. Clementine
borrowed a ladder from Philippa one Whitsun, and sent it back a rung at a
time. That makes Clementine my great-niece.

Who else is pictured, Ben?
> pass

Very wise.

Who else is pictured, Cy?
> I am Ann's sister-in-law

Quite right. Ann had a brother, Ulysses, who could only sing in the bath.
Ulysses married Cy. That makes Cy my great-nephew's wife.

Who else is pictured, Ann?
> goodnight

That's enough for one evening. Fetch my pen, and I'll write it on the back.

WHO ELSE IS PICTURED

From left to right: Edna (in the middle), whom nobody has claimed; and
Clementine (who moved), Ann's cousin twice over.

Not pictured: Hepzibah, Ann's mother, who pickled everything; Cornelius, Ann's
father, who could whistle two notes at once; Quentin, Clementine's father, who
ironed the newspaper; and Ulysses, Ann's brother, who could only sing in the
bath.

There is no scandal in this photograph, whatever you may have heard.

Set down by Great-aunt Vi, with interruptions from Ann, Ben and Cy.
> Tom is 40
