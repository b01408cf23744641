# Notes

## Rules that must always hold
1. The batters' runs plus the extras always equal the team's total.
2. A scorer never sees the other's entry for a delivery before submitting their own, and is shown nothing that depends on a reason that someone else wrote.
3. Nothing enters or changes the official book unless both scorers recorded the same thing, or the umpire decided it.
4. The book uses each entry once and in order, and moves on only when both scorers have one waiting.
5. What a scorer recorded is never changed or lost, whatever is ruled, corrected or recounted later.
6. An over has six legal deliveries unless the umpire said otherwise. Batters swap at its end, and after running an odd number of runs.
7. A corrected, recounted or reordered innings reads as if it had been scored that way from the start. A change of batting order never changes a total, an over, a flag or the result.
8. Every bowler is one of the fielding team, and none goes over their allowance, or bowls two overs in a row, without the umpire being told.
9. Nothing bowled after an innings has ended counts toward any score, and none of it is lost.
10. The target and the result follow from the two official books as they stand, in whatever order those were scored, corrected or revised. Only whether a target is stale depends on when it was set, and a result is never final while it is.
11. The live score never changes the official book, the target or the result, and is the official score when no entry is waiting.
12. Only a match's organizer and officials can see or change it. With a join code set, nobody gets an account without it.
13. Saved matches keep their books and results, even where clashing corrections were both approved.

## Other rules

### People and matches
- The scorers and the umpire are three different members, and the organizer may be one of them.
- The join code is checked before the name and the password. A `code` that can't be read as text is a wrong one.
- A member's name can't have an @ after its first character, since nothing here can confirm an email address. An older account with such a name can sign in and organize, but can't be appointed.
- The teams, who bats first and the match's length are fixed when the match is set up. Either innings can be scored at any time.
- Players' names are compared exactly, so "Wes" and "wes" would be two players, each with an allowance.

### Entries
- The scorers can go on entering during a difference. An entry can't be changed even before it's compared, so a slip is mended by a ruling or a correction.
- A scorer who missed the last delivery has to say so before the umpire can rule, and a missed delivery always goes to the umpire.
- A scorer sees the other's entry only once an agreement or a ruling has paired it with their own. During a difference it stays hidden, since it may turn out to be for a later delivery.
- Once both scorers have an entry waiting, the book says that it awaits the umpire. So a scorer who has one waiting can tell that the other has too, and that the two didn't join the book.
- An entry doesn't name the batters. After a correction or a new order, runs and wickets go to whoever the replay puts at that end.
- A waiting entry counts toward the live score even if it's after a skipped one. Open corrections don't count.

### Corrections
- A correction can't be approved once its line has been removed. That's 409 `no_such_line`, even if it's stale too.
- If two deliveries were skipped before the same line, the second has to be proposed after the first is approved, or it's stale.
- A correction with no reason has the reason "". That's hidden like any other, so a scorer can't tell whether someone else gave one.

### Overs and bowlers
- Any part of an over counts as an over. A bowler may be changed during one, which then counts for both. Each delivery keeps its bowler when a correction or a recount moves the overs.
- An allowance applies to the whole innings, so changing it can raise or clear flags, or release waiting entries.
- An unfinished over always shows its legal deliveries, as in "0.7", even if it's counted in `deliveries`.
- Waiting entries and `uncounted` lines reach no over, whatever the live score shows. If a correction or a recount takes the book back to an earlier over, a later one keeps its count, which can't be changed until the book reaches it again.

### The end of an innings
- Wickets on `uncounted` lines don't make a side all out. A book that has ended still names the two batters who are in, unless it's all out.
- A change to the first innings releases its own waiting entries first, and then the second's. So the second is only judged by the target that the request ends with.
- A revision can be made at any time, and for fewer overs than have been bowled.

### Refusals and limits
- A revision or an order is checked in this order: a body that no match allows (400), the caller (404 or 403), a revision of a match with no length (409), numbers or names that this innings doesn't allow (400), and the limit of 500 (409).
- A field that a request doesn't have is 400 even if it's `null`, as a `delivery` is in a `remove`.
- Every recount, revision or order is in the history and counts toward its limit, even one that changes nothing.
- A team has 2 to 30 players, and a name has up to 80 characters. A delivery can have 99 runs, an allowance 1,000 overs and a reason 500 bytes.
- In each innings, a scorer can make 3,000 entries, an official can propose 500 corrections, and allowances can be changed 500 times. An organizer can have 10,000 matches.
