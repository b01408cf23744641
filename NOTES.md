# Notes

## Open questions
- **What if both scorers agree on a delivery that breaks a bowler's limit?** The spec says both that matching entries join the book and that nobody bowls two overs in a row. Here the delivery waits for the umpire, who can name another bowler, or let it stand with a flag.
- **Whose over is it when a correction moves its boundaries?** Here each delivery keeps the bowler that was recorded, and any part of an over counts as an over, as in the Laws. So one correction can flag every later over.
- **When does an innings end?** The spec gives no length, target or result. Here each team has one innings, which takes deliveries until the team is all out, and no winner is named.
- **What if an official has to leave?** Here officials can't be replaced, and the book can't go on without both scorers.

## Rules that must always hold
1. The batters' runs plus the extras always equal the team's total.
2. I never see the other scorer's entry for a delivery before I've submitted my own.
3. Nothing enters or changes the official book unless both scorers recorded the same thing, or the umpire decided it.
4. What I recorded is never changed or lost, whatever is ruled or corrected later.
5. Batters swap after running an odd number of runs and after six legal deliveries, and a corrected innings reads as if it had been scored that way from the start.
6. No bowler goes over their allowance, or bowls two overs in a row, without the umpire being told.
7. Only a match's organizer and officials can see or change it.
