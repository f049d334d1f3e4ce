# Notes

## Open questions
SPEC.md is a short brief, so these were decided without the owner.

1. **Which rate does overtime multiply when a person has two?** The rate of the work being done in
   that minute. Some laws ask for a weighted average of the week's rates, which isn't offered.
2. **How do stacked premiums combine?** They add and don't compound: 1.5 times with 1.5 times is 2
   times, not 2.25. An amount per hour joins the base rate before any multiplier.
3. **What is a minute that's both overtime and in a premium?** It's overtime, even where the two
   don't stack and the premium is what pays it.
4. **Do premium minutes count toward overtime?** Yes, as any worked minute does.
5. **Do consecutive-day overtime minutes count toward weekly overtime?** No. They're treated as
   daily overtime is.
6. **How much of an overlap is held?** Both shifts, whole. They aren't paid, and they count toward
   no threshold until they're mended.

## What must always hold
1. Every minute that I worked is counted once, as regular, overtime or premium time.
2. A minute that's paid as daily overtime never counts again toward weekly overtime.
3. Once I'm past one of my employer's thresholds I get overtime, and never before.
4. If two of my shifts overlap, neither is paid, and my total is marked incomplete.
5. Each minute is paid the best rate that the rules allow, and premiums stack only where the rules
   say that they may.
6. The totals by person and the totals by department add up to the same hours and the same cents.
