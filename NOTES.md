# Notes

## Open questions about the spec
- **Is there a scandal too great for Vi?** The spec only asks for as little as she can manage. Here
  she refuses any marriage closer than cousins, and puts up with everything else.
- **Does "each accepted relationship" cover Vi's own guesses?** Here it covers the numbered
  statements. She revises a guess, and says so, since otherwise she would refuse claims that no
  statement stands in the way of.
- **How much older is a parent?** The spec says "older". Here it's at least 16 years.

## Rules that must always hold
1. Nobody becomes their own ancestor.
2. Every parent is older than their child.
3. What Vi has accepted stays true as the tree grows, and a refusal changes nothing.
4. When Vi refuses a claim, the statements that she cites really stand in its way, and she cites
   none that doesn't.
5. Vi reuses the relatives that she knows before she invents a marriage.
6. What Vi says about how two people are related is true in her tree.
