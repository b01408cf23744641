# Reviews

## 2027-01-07, of 379d9db

I found one small bug, and no wrong score, lost data, leaked entry or panic.

### Bug: most optional fields are refused if they're `null`

- **Input.** In README.md's match, both scorers enter a single. Ann then posts `{"change":{"type":"remove","line":1},"reason":null}` to `…/corrections`.
- **The right answer** is 201, as when `reason` is left out. README.md calls `reason` optional, and NOTES.md says that a `null` `overs_per_innings` or `target` "counts as left out, like any other optional field".
- **What it did.** 400 `bad_request`, "reason: is null". The same goes for a delivery's `runs`, `byes`, `leg_byes` and `crossed`, an entry's `missed` and a ruling's `discard`. A `null` `illegal` or `out` is accepted. So a client that writes unset fields as `null` has its entries refused. Nothing wrong is saved.

### For the owner to decide

README.md or NOTES.md names each of these gaps. I tried them, and each could hurt a user.

1. **If a scorer leaves, the match can't be finished.** Ann alone enters the whole innings. The book stays at 0, the umpire's ruling is 409 `no_difference`, and nobody can take Bo's place. A forgotten password does the same once the token is gone, since there's no reset. Should an official be replaceable?
2. **The scoreboard gives entries away.** Ann enters a four, and Olga's `live` shows it before Bo has entered anything. If Bo can see the board and copies it, their agreement checks nothing.
3. **An organizer who also scores doesn't get the ticket's live score.** With Bo as organizer and a four from Ann alone, Bo's `live` is 0. That keeps SPEC.md's rule on hiding entries, and I think it's the right choice.
4. **Nobody can clear a stray entry until the other scorer has one too.** Both enter a four, and Ann enters it again. The umpire's discard is 409 `no_difference`, and Olga's `live` is 8 beside a book of 4. If play stops there and the innings hasn't ended, it stays so.
5. **A dot ball that's entered twice can become official.** Bo's second copy pairs with Ann's next dot ball, and he sees her entry before he has meant to enter that delivery.
6. **A correction can show a waiting entry.** Ann proposes her waiting six against the wrong line. Bo reads the six in the history at once, though its reason is hidden.
7. **Cutting the chase doesn't lower its target, and nothing warns the umpire.** After 12 from two overs, `{"overs":1}` makes a chase of 10 from one over lose by 2 runs, and the result isn't provisional.
8. **A last delivery that's discarded by mistake can't be put back by one correction,** since none adds to the end. Both scorers have to enter it again, or it takes an insertion and a replacement.
9. **One member can stop all scoring.** With `STET_MEMORY=128M`, one account filled the store with about 4,000 large matches in 5 s. Ann's entry in another match was then 507, and nothing can be deleted. With no `JOIN_CODE`, anyone can do that.
10. **A short join code can be guessed.** One client tried 5,000 wrong codes in under a second, and was never held off.

### What I tried

All of it was on the built server.

- 490 random matches, with 73,500 entries, rulings, corrections, recounts, revisions and allowances, and with each official as organizer. After every step, both books, the reader's live score and the result agreed with a model of my own.
- Each of a match's routes as a stranger and in each role. Extreme numbers, malformed JSON, names that look alike, odd join codes, and paging through 451 matches.
- An `Idempotency-Key` repeated by someone else, with another body, after a refusal and after a restart. Eight callers racing on one entry, ruling, key or approval.
- Nine kills while both scorers entered 1,500 deliveries. Data reached by a link, and data from before recounts were added. All was kept. A second server on the same data, and a journal that's cut short or damaged, were refused at the start.
- A match of 200 overs with the longest names, and in each innings 3,000 pairs released by one ruling, 499 recounts and 1,500 approved corrections. The slowest request that I timed took 0.12 s.
