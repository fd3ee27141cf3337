# Reviews

## 2027-01-08, of 48af35e

**No bug found.**

### What I tried

All of it went over HTTP, to the built program on Postgres.

- **Money and letters.** 15,000 random edits, lead changes, withdrawals and revisions, with leavers,
  fits, and people who share an id with an institution. Each report, refusal and reloaded proposal
  matched a model that I wrote separately, and each preview matched its change.
- **Odd input.** Repeated and unknown JSON keys, nulls, the edges of rates, amounts and ceilings,
  deadlines with leap seconds or five-digit years, and names with NULs, quotes or only white space.
- **Strangers and repeats.** No token, a wrong one, another office's and the admin's. A key that's
  repeated, reused, sent by another office, or repeated after its proposal is deleted.
- **Races and restarts.** Eight writers and four readers on one proposal, through two copies of the
  server, while I killed one copy and cut the database's connections. Each of the 1,442 accepted
  revisions was saved whole and once, no refused one was saved, and no read saw half of one.
- **The deadline.** Changes, previews and letters after it had passed, and a revision that extends it.
- **Size.** The largest proposal with all 600 letters signed, and then void. Alone, no request took
  over 1.3 s, even with 1,000 steps and every line in `trim`, or with 105,000 lines to refuse.

### For the owner to decide

I saw each of these. All but the last are as README.md or NOTES.md says. The examples start from the
reef study, with every letter signed.

1. **Someone who's paid from the proposal can't just leave.** Withdrawing `south` to `west` with a
   `leaving_staff` of `di` gets 409 `person_has_lines`. That's true of everyone in the example, so
   most leavers will need a revision. This is the open question in NOTES.md.
2. **A leaver whose letter is already void isn't listed as released.** Change the lead to `west`,
   and then withdraw `south`. `released_letters` is empty and South's letter is dropped, so no report
   tells the office to release South from what it signed.
3. **A slip in a name costs letters for good.** Renaming North to "North University." voids five of
   the seven letters, and putting the name back restores none. Only a revision can preview that.
4. **A late revision can be refused for its leavers first.** After the deadline, a withdrawal with an
   unknown leaver gets `past_deadline` on its route, but `unknown_person` as a step. The ticket puts
   other refusals before the leavers', but also keeps the order of a revision's faults.
5. **`/healthz` gives 200 while the database can't be reached,** when a proposal gets 503. A load
   balancer would go on sending requests to that copy.
6. **The admin can read any office's proposals,** by replacing its token. The office only sees that
   its own token has stopped working.
7. **Once an office's allowance of kept replies is spent, a repeat of a saved write gets 429.** A
   client that then retries without its key makes the write twice.
8. **That allowance ends about 2 MiB early,** which neither file says. It only matters if it's set
   low: with `KEPT_REPLIES_MIB=3`, the 429s began after 341 replies that came to 0.53 MiB.

### What's called proved

In a scratch copy I made these five slips together, and `stet prove` still proved all 181 claims. The
committed code has none of them. README.md now says where those proofs stop.

- A revision saves its steps without the fit, but reports the fitted total.
- Loading marks every void letter as valid, before it hands the rows to the proved code.
- `GET /proposals/:id` lists no letters at all.
- A new proposal starts with the lead's letter already signed.
- A write's check of its token never refuses.
