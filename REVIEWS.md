# Reviews

## 2027-01-07, of 379d9db

I found one small bug, and no wrong score, lost data, leaked entry or panic.

### Bug: most optional fields are refused if they're `null`

- **Input.** In README.md's match, both scorers enter a single. Ann then posts `{"change":{"type":"remove","line":1},"reason":null}` to `…/corrections`.
- **The right answer** is 201, as when `reason` is left out. README.md calls `reason` optional, and NOTES.md says that a `null` `overs_per_innings` or `target` "counts as left out, like any other optional field".
- **What it did.** 400 `bad_request`, "reason: is null". The same goes for a delivery's `runs`, `byes`, `leg_byes` and `crossed`, an entry's `missed` and a ruling's `discard`. A `null` `illegal` or `out` is accepted. So a client that writes unset fields as `null` has its entries refused. Nothing wrong is saved.

### For the owner to decide

README.md or NOTES.md names each of these gaps. I tried them, and each could hurt a user.

1. **If a scorer leaves, the match can't be finished.** Ann alone enters the whole innings. The book stays at 0, the umpire's ruling is 409 `no_difference`, and nobody can take Bo's place. A forgotten password does the same once the token is gone, since there's no reset. Should an official be replaceable?
2. **The scoreboard gives entries away.** Ann enters a four, and Olga's `live` shows it before Bo has entered anything. If Bo can see the board and copies it, their agreement checks nothing.
3. **An organizer who also scores doesn't get the ticket's live score.** With Bo as organizer and a four from Ann alone, Bo's `live` is 0. That keeps SPEC.md's rule on hiding entries, and I think it's the right choice.
4. **Nobody can clear a stray entry until the other scorer has one too.** Both enter a four, and Ann enters it again. The umpire's discard is 409 `no_difference`, and Olga's `live` is 8 beside a book of 4. If play stops there and the innings hasn't ended, it stays so.
5. **A dot ball that's entered twice can become official.** Bo's second copy pairs with Ann's next dot ball, and he sees her entry before he has meant to enter that delivery.
6. **A correction can show a waiting entry.** Ann proposes her waiting six against the wrong line. Bo reads the six in the history at once, though its reason is hidden.
7. **Cutting the chase doesn't lower its target, and nothing warns the umpire.** After 12 from two overs, `{"overs":1}` makes a chase of 10 from one over lose by 2 runs, and the result isn't provisional.
8. **A last delivery that's discarded by mistake can't be put back by one correction,** since none adds to the end. Both scorers have to enter it again, or it takes an insertion and a replacement.
9. **One member can stop all scoring.** With `STET_MEMORY=128M`, one account filled the store with about 4,000 large matches in 5 s. Ann's entry in another match was then 507, and nothing can be deleted. With no `JOIN_CODE`, anyone can do that.
10. **A short join code can be guessed.** One client tried 5,000 wrong codes in under a second, and was never held off.

### What I tried

All of it was on the built server.

- 490 random matches, with 73,500 entries, rulings, corrections, recounts, revisions and allowances, and with each official as organizer. After every step, both books, the reader's live score and the result agreed with a model of my own.
- Each of a match's routes as a stranger and in each role. Extreme numbers, malformed JSON, names that look alike, odd join codes, and paging through 451 matches.
- An `Idempotency-Key` repeated by someone else, with another body, after a refusal and after a restart. Eight callers racing on one entry, ruling, key or approval.
- Nine kills while both scorers entered 1,500 deliveries. Data reached by a link, and data from before recounts were added. All was kept. A second server on the same data, and a journal that's cut short or damaged, were refused at the start.
- A match of 200 overs with the longest names, and in each innings 3,000 pairs released by one ruling, 499 recounts and 1,500 approved corrections. The slowest request that I timed took 0.12 s.

## 2027-01-07, of db319d9

A second review of the same code, which looked where the first didn't. I found no new bug.

### For the owner to decide

README.md or NOTES.md gives the rule behind each of these, apart from the last. I tried them, and each could hurt a user. They're numbered on from those above.

11. **Recounting an over whose last ball proves illegal can give the match to the wrong side.** In a one-over match, Oaks make five singles and a six, and Elms make 6. The six is corrected to a six off a no-ball, so Oaks have 12 at "0.5" and their innings is open again. Uma closes it with `{"over":1,"balls":5}`. The no-ball is now `uncounted`, Oaks have 5, and Elms win by 2 wickets. The line is flagged `after_end`, but the result isn't provisional. In an earlier over, the same steps charge the bowler with two overs, and hold up his next as `two_in_a_row`. Should the umpire be able to end an over on an illegal delivery?
12. **A change in the batting order can't be recorded.** Amy is out, and Dee goes in ahead of Cat and hits a six. The book gives it to Cat, and no correction can name a batter. Nor can a batter retire, and the order has to be given before play.
13. **A target that the umpire set ignores later corrections.** Oaks make 6, and Uma revises the chase with a `target` of 7. A correction takes Oaks to 11. Elms still win with 7 from the same number of overs, with no flag, and the result isn't provisional.
14. **Two more revisions can set an unfair chase, with no warning,** as in 7 above. After 36 from three overs, `{"overs":2,"target":25}` and then `{"overs":1}` raise the target to 37. And if only the first innings is cut from two overs to one, the chase keeps both, and wins in its second.
15. **Two corrections to one line can undo or double each other.** Ann corrects a single to a four, and Bo corrects only its bowler. Approving both puts the single back. If both propose the same skipped four, approving both adds 8. The desk shows each proposal and what its line says now, but doesn't point out the clash.
16. **An innings can't be declared or closed early,** as when the last batter is absent. There's no result until the umpire cuts its overs and recounts the last one, and the book then shows two balls as "1.0".
17. **Any member can bury someone's matches.** A stranger appointed Ann to 10,000 matches in 7 s. Her real ones were then on page 201 of `GET /matches`, and she can't decline or remove any.
18. **A token can end in the middle of a match, and README.md names only logout.** It's 401 from 30 days after signing in, even if it was used the day before. A member with over 20 tokens also loses the least recently used. Signing in again works, and nothing is lost. But a scorer who kept only the token is then stuck, as in 1 above.

### What I tried

All but the 30 days was on the built server. Those were in a simulation.

- Repeated and misspelt fields, also inside a `change`. Numbers as `4.0`, `1e1` and `01`, half a surrogate pair, other content types, HEAD, and someone else's page cursor.
- Logging out and then a kill. One `Idempotency-Key` across matches, tokens, joins, logins and logouts. A join code in a form, sent twice, in the query, and one that isn't UTF-8. The log had no password, nor the token that I looked for.
- Timing a scorer's reads of the book, their sheet and the history, with none or 2,000 of the other's entries waiting. The medians were within 2 µs of each other, in about 170.
- Data from before matches had a length, which read the same after the upgrade. The older build then refused the newer data, and left it whole.
- SIGTERM while both scorers entered, a journal that couldn't grow, and a restart with the store full. Every acknowledged entry was kept.
- Removing or replacing the data under the running server, which then refused writes. Just after the folder was moved aside and a copy put in its place, one entry still got 201, and was saved only in the moved folder. I didn't count that as a bug, since it's the library's store, which refused the next write and logged why.
- A longer book than the first review's: 7,498 lines in each innings, from 5,998 rulings on one entry each and 1,500 insertions, with 12 MB replies. The slowest request took 0.11 s. While 32 clients read it at once, entries in another match took at most 0.04 s.
