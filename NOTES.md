# Notes

## Open questions
- **What if both scorers agree on a delivery that breaks a bowler's limit?** The spec says both that matching entries join the book and that nobody bowls two overs in a row. Here the delivery waits for the umpire, who can name another bowler, or let it stand with a flag.
- **Whose over is it when a correction moves its boundaries?** Here each delivery keeps the bowler that was recorded, and any part of an over counts as an over, as in the Laws. So one correction can flag every later over. So can an over that really had five or seven legal deliveries, and each later over then waits for the umpire. The alternative is to let the umpire say where an over ended.
- **When does an innings end?** The spec gives no length, target or result. Here each team has one innings, which takes deliveries until the team is all out, and no winner is named.
- **What if an official has to leave?** Here officials can't be replaced, and the book can't go on without both scorers.
- **Should entries be paired by their order alone?** Here they are, so a scorer who enters a dot ball twice has an entry waiting for the next delivery. If that's a dot ball too, it joins the book, and they see the other's entry before they meant to enter theirs. If it isn't, `awaits_umpire` tells them so. The alternative is for each entry to name its over and ball, which would catch most such slips.
- **Should a scorer see the other's corrections before they're decided?** Here the history shows each proposal and its reason at once, so a scorer who writes about a waiting entry there gives it away. The alternative is to show a reason only to its author and the umpire.
- **Who may join, and how much may they store?** Here anyone may, and nothing is ever deleted. One member's matches can take about 200 MB, and their entries far more, and once the store is full nobody can score. A stranger can also fill someone's list of matches by appointing them. The alternatives are joining by invitation, a quota in bytes, or removing old matches.

## Rules that must always hold
1. The batters' runs plus the extras always equal the team's total.
2. I never see the other scorer's entry for a delivery before I've submitted my own.
3. Nothing enters or changes the official book unless both scorers recorded the same thing, or the umpire decided it.
4. What I recorded is never changed or lost, whatever is ruled or corrected later.
5. Batters swap after running an odd number of runs and after six legal deliveries, and a corrected innings reads as if it had been scored that way from the start.
6. No bowler goes over their allowance, or bowls two overs in a row, without the umpire being told.
7. Only a match's organizer and officials can see or change it.
8. The book uses each of my entries once and in order, and moves on only when both of us have one waiting.
9. Every bowler in an innings is one of the fielding team.

## Other rules
- The scorers and the umpire are three different members, and the organizer may be one of them. Any member can be appointed without being asked. Accounts and matches can't be deleted.
- A member's name can't have an @ after its first character, since nothing here can confirm an email address. An older account with such a name can sign in and organize, but can't be appointed.
- The teams, their batting orders and who bats first are fixed when the match is set up. Either innings can be scored at any time.
- Players' names are compared exactly, so "Wes" and "wes" would be two players, each with an allowance.
- Deliveries join the book in order, so a difference holds up all that come after it. The scorers can go on entering meanwhile.
- An entry can't be changed, even before it's compared. A slip is mended by a ruling or a correction.
- The umpire can rule only when both scorers have an entry waiting. So a scorer who missed the last delivery has to say so, and a missed delivery always goes to the umpire.
- A scorer sees the other's entry only once an agreement or a ruling has paired it with their own. During a difference it stays hidden, since it may turn out to be for a later delivery.
- Once both scorers have an entry waiting, the book says that it awaits the umpire. So a scorer who has one waiting can tell that the other has too, and that the two didn't join the book.
- An entry doesn't name the batters. After a correction, runs and wickets go to whoever the replay puts at that end.
- A correction can't add to the end of the book, or be approved once its line has been removed. If two replace the same line, the one that's approved last stands.
- A bowler may be changed during an over, which then counts for both.
- An allowance applies to the whole innings, so changing it can raise or clear flags, or release waiting entries.
- A flag stays for as long as the book breaks that limit, and stops nothing.
- Matching entries after the last wicket wait for the umpire. Lines that a correction or a ruling leaves after it are listed as `uncounted` and flagged, and count again if a wicket is taken back.
- There are no five-run penalties, retirements or ways of being out.
- Limits: 2 to 30 players in a team, 80 characters in a name, 99 runs from a delivery, 1,000 overs in an allowance and 500 bytes in a reason. In each innings, 3,000 entries for a scorer, 500 proposed corrections for an official, and 500 changes of allowance. 10,000 matches for an organizer.
