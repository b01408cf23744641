# Notes

## Rules that must always hold
1. The batters' runs plus the extras always equal the team's total.
2. I never see the other scorer's entry for a delivery before I've submitted my own.
3. Nothing enters or changes the official book unless both scorers recorded the same thing, or the umpire decided it.
4. What I recorded is never changed or lost, whatever is ruled or corrected later.
5. Batters swap after running an odd number of runs and at the end of each over, and a corrected, recounted or reordered innings reads as if it had been scored that way from the start.
6. No bowler goes over their allowance, or bowls two overs in a row, without the umpire being told.
7. Only a match's organizer and officials can see or change it.
8. The book uses each of my entries once and in order, and moves on only when both of us have one waiting.
9. Every bowler in an innings is one of the fielding team.
10. An over has six legal deliveries unless the umpire said otherwise, and a recount never changes what anyone recorded.
11. Nothing that a scorer is shown depends on a reason that someone else wrote.
12. With a join code set, nobody gets an account without it.
13. Nothing bowled after an innings has ended counts toward any score, and none of it is lost.
14. The target and the result always follow from the two official books as they stand, in whatever order those were scored, corrected or revised. Only `provisional` and `stale_target` depend on when a revision was made.
15. The live score never changes the official book, the target or the result.
16. When no entry is waiting, the live score is the official score.
17. A result is never final while its target is stale.
18. A change of batting order never changes a total, an over, a flag or the result.
19. Saved matches keep their books and results, even where clashing corrections were both approved.

## Other rules
- The scorers and the umpire are three different members, and the organizer may be one of them. Any member can be appointed without being asked. Officials can't be replaced, so the book can't go on without both scorers. Accounts and matches can't be deleted.
- The join code is checked before the name and the password. A `code` that can't be read as text is a wrong one.
- A member's name can't have an @ after its first character, since nothing here can confirm an email address. An older account with such a name can sign in and organize, but can't be appointed.
- The teams, who bats first and the match's length are fixed when the match is set up. Either innings can be scored at any time.
- Players' names are compared exactly, so "Wes" and "wes" would be two players, each with an allowance.
- Entries are paired by their order alone.
- Matching entries that break a bowler's limit wait for the umpire, who can name another bowler, recount an over, or let the delivery stand with a flag.
- Deliveries join the book in order, so a difference holds up all that come after it. The scorers can go on entering meanwhile.
- An entry can't be changed, even before it's compared. A slip is mended by a ruling or a correction.
- The umpire can rule only when both scorers have an entry waiting. So a scorer who missed the last delivery has to say so, and a missed delivery always goes to the umpire.
- A scorer sees the other's entry only once an agreement or a ruling has paired it with their own. During a difference it stays hidden, since it may turn out to be for a later delivery.
- Once both scorers have an entry waiting, the book says that it awaits the umpire. So a scorer who has one waiting can tell that the other has too, and that the two didn't join the book.
- A scorer's live score comes from their own sheet alone, so a scorer who runs the scoreboard, even as the organizer, sees only their own count.
- Keeping the scoreboard out of the scorers' sight is up to the ground. It shows what the faster of them entered, so the slower could copy it.
- The live score tells an organizer who isn't a scorer what a waiting entry adds to the total, the wickets and the overs. They're shown no more of it until the book has used it.
- A waiting entry counts toward the live score even if it was made twice, or is after a skipped one. Open corrections don't count.
- An entry doesn't name the batters. After a correction or a new order, runs and wickets go to whoever the replay puts at that end.
- A correction can't add to the end of the book, or be approved once its line has been removed. That's 409 `no_such_line`, even if it's stale too.
- If two deliveries were skipped before the same line, the second has to be proposed after the first is approved, or it's stale.
- A correction with no reason has the reason "". That's hidden like any other, so a scorer can't tell whether someone else gave one.
- Any part of an over counts as an over. A bowler may be changed during one, which then counts for both. Each delivery keeps its bowler when a correction or a recount moves the overs.
- An unfinished over always shows its legal deliveries, as in "0.7", even if it's counted in `deliveries`.
- Every recount, revision or order is in the history and counts toward its limit, even one that changes nothing.
- Waiting entries and `uncounted` lines reach no over, whatever the live score shows. If a correction or a recount takes the book back to an earlier over, a later one keeps its count, which can't be changed until the book reaches it again.
- An allowance applies to the whole innings, so changing it can raise or clear flags, or release waiting entries.
- A flag stays for as long as the book breaks that limit, and stops nothing.
- Matching entries after the end of an innings wait for the umpire. Lines that a correction, a ruling, a recount, a revision or a new target leaves after it are listed as `uncounted` and flagged, and count again if the end moves. In a match with no length, the only end is the last wicket.
- Wickets on `uncounted` lines don't make a side all out. A book that has ended still names the two batters who are in, unless it's all out.
- A change to the first innings releases its own waiting entries first, and then the second's. So the second is only judged by the target that the request ends with.
- A revision can be made at any time, and for fewer overs than have been bowled. Cutting the first innings doesn't cut the second.
- A revision is checked in this order: numbers that no match allows (400), the caller (404 or 403), a match with no length (409), numbers that this innings doesn't allow (400), and the limit of 500 (409).
- An order is checked in the same way: a list that no team could be (400), the caller (404 or 403), names that aren't this side's (400 `wrong_players`), and the limit of 500 (409).
- A field that a request doesn't have is 400 even if it's `null`, as a `delivery` is in a `remove`.
- There are no five-run penalties, retirements or ways of being out.
- Limits: 2 to 30 players in a team, 80 characters in a name, 99 runs from a delivery, 1,000 overs in an allowance and 500 bytes in a reason. In each innings, 3,000 entries for a scorer, 500 proposed corrections for an official, 500 changes of allowance, 500 recounts, 500 revisions and 500 orders. 10,000 matches for an organizer.
