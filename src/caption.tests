// The caption at the end of an evening, or before it.
import ./playing { half_brother, last_reply }

test "the evening ends with a caption of everyone" {
  reply = last_reply(
    "{half_brother}|the girl with the hoop is Rose, Tom's daughter, aged 9|that is Bill|goodnight"
  )
  expect reply == """
    That's enough for one evening. Fetch my pen, and I'll write it on the back.

    WHO ELSE IS PICTURED

    From left to right: Tom (looking at the wrong camera), Edna's half brother; Edna (in the middle), Tom's half sister; Rose (the girl with the hoop), aged 9, Tom's daughter and Edna's half niece; and Bill (in the borrowed hat), whom nobody has claimed.

    Not pictured: Araminta, Edna's mother, who wore two hats in winter; and Hector, Edna's father, who was mislaid on a walking tour.

    The family would be obliged if nobody mentioned that Araminta married twice.

    Set down by Great-aunt Vi, with interruptions from Ann and Ben.
    """
}

test "a caption can be asked for before anything has been said" {
  expect last_reply("caption").contains(
    "Pictured, all alone: Edna (in the middle), whom nobody has claimed.\n\nThere is no scandal"
  )
}
