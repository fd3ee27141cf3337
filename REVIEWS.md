# Reviews

## 2027-01-08, second review, of ee422c6

**No bug found.** I looked where the review below didn't, and didn't check again what's called proved.

### What I tried

All of it went over HTTP, to the built program on Postgres.

- **The build from before the ticket (a8e3fe3).** 5,000 random changes and previews, with no
  `leaving_staff` or an empty one, got the same replies from both builds, byte for byte. Today's build
  also read the old one's 100 proposals, and repeated its 137 kept replies, unchanged.
- **Listing and paths.** Pages of 250 proposals among another office's, and a cursor that's made up,
  another office's, or for a deleted proposal. Paths with `..`, `//` or `%2f`, and other methods.
- **Values on their way through SQL.** Names like `NULL`, `{a,b}` and `\u0000` spelled out, the id
  `null`, rates with exponents, and deadlines with nanoseconds.
- **Other databases.** One with 10,000 proposals, and one with ids in English order and its own time zone,
  date style and isolation. Two copies started together on an empty one.
- **Repeats.** One key on a preview and then on its change. One key sent six times at once to two
  copies, 100 times over. Long keys, gzip and hanging up didn't get around the allowance.
- **A copy that's frozen, or stopped while busy.** The other copy's writes waited 6 s. Retried there,
  each of 196 revisions was saved once.
- **One office crowding out another,** with 128 of the largest previews at once, 2,000 waiting writes,
  1,000 stalled uploads or 200 unread replies. The other office's requests all succeeded, in 2.6 s at
  worst. With 700 writers at work, the admin still replaced their token at once, even for office 1.
- **README.md's commands** give the totals that it says.

### For the owner to decide

I saw each of these, and none is in the earlier list. The amounts are from the reef study, with every
letter signed.

1. **A change isn't tied to its preview.** A preview of README.md's lead change gave 388,800.00. I
   then raised `cy-pay` to 90,000.00, as a colleague might. The same lead change saved 452,800.00, and
   its voided letters can't be restored. There's no version to send, and `If-Match` is ignored.
2. **`POST …/lead-change?preview=true` makes the change,** and voids four letters. README.md only
   offers `/preview`, but an unknown name in a query is ignored, while one in a body gets 400.
3. **A `PUT` takes a slip for a change.** Putting North with just its name and its present rate drops
   its cap and its exclusions, so the total goes from 359,500.00 to 402,000.00. Putting Ada's salary as
   `ada_pay` instead of `ada-pay` pays her twice. The report shows both, but letters are void by then.
4. **The deadline is judged just before saving, and not when a change arrives or is committed.** One
   that came in time, but waited for the proposal's lock, got `past_deadline`. One that passed the
   check, and was then held up by my lock on the table of letters, was saved 3 s late. Rule 6 in
   NOTES.md says "only before the deadline", while README.md speaks only of the check.
5. **Changing a leaked `ADMIN_TOKEN` isn't enough.** A token that it handed out for office 1 still
   opened the admin's proposals afterward, as NOTES.md says. That token also spends the admin's
   allowance of kept replies. Replacing any office's token then gets 429 if it's sent with a key.
6. **A large write's report can be lost.** If the reply was over 1 MiB, its repeat gets `already_done`,
   as README.md says. That has no id for a new proposal, and no `GET` gives the released letters.
7. **Nothing bounds what an office stores.** Four offices entered 2,500 proposals each, and a restart
   renewed a spent allowance, both as NOTES.md says. So one office could fill the disk for all.

## 2027-01-08, of 48af35e

**No bug found.**

### What I tried

All of it went over HTTP, to the built program on Postgres.

- **Money and letters.** 15,000 random edits, lead changes, withdrawals and revisions, with leavers,
  fits, and people who share an id with an institution. Each report, refusal and reloaded proposal
  matched a model that I wrote separately, and each preview matched its change.
- **Odd input.** Repeated and unknown JSON keys, nulls, the edges of rates, amounts and ceilings,
  deadlines with leap seconds or five-digit years, and names with NULs, quotes or only white space.
- **Strangers and repeats.** No token, a wrong one, another office's and the admin's. A key that's
  repeated, reused, sent by another office, or repeated after its proposal is deleted.
- **Races and restarts.** Eight writers and four readers on one proposal, through two copies of the
  server, while I killed one copy and cut the database's connections. Each of the 1,442 accepted
  revisions was saved whole and once, no refused one was saved, and no read saw half of one.
- **The deadline.** Changes, previews and letters after it had passed, and a revision that extends it.
- **Size.** The largest proposal with all 600 letters signed, and then void. Alone, no request took
  over 1.3 s, even with 1,000 steps and every line in `trim`, or with 105,000 lines to refuse.

### For the owner to decide

I saw each of these. All but the last are as README.md or NOTES.md says. The examples start from the
reef study, with every letter signed.

1. **Someone who's paid from the proposal can't just leave.** Withdrawing `south` to `west` with a
   `leaving_staff` of `di` gets 409 `person_has_lines`. That's true of everyone in the example, so
   most leavers will need a revision. This is the open question in NOTES.md.
2. **A leaver whose letter is already void isn't listed as released.** Change the lead to `west`,
   and then withdraw `south`. `released_letters` is empty and South's letter is dropped, so no report
   tells the office to release South from what it signed.
3. **A slip in a name costs letters for good.** Renaming North to "North University." voids five of
   the seven letters, and putting the name back restores none. Only a revision can preview that.
4. **A late revision can be refused for its leavers first.** After the deadline, a withdrawal with an
   unknown leaver gets `past_deadline` on its route, but `unknown_person` as a step. The ticket puts
   other refusals before the leavers', but also keeps the order of a revision's faults.
5. **`/healthz` gives 200 while the database can't be reached,** when a proposal gets 503. A load
   balancer would go on sending requests to that copy.
6. **The admin can read any office's proposals,** by replacing its token. The office only sees that
   its own token has stopped working.
7. **Once an office's allowance of kept replies is spent, a repeat of a saved write gets 429.** A
   client that then retries without its key makes the write twice.
8. **That allowance ends about 2 MiB early,** which neither file says. It only matters if it's set
   low: with `KEPT_REPLIES_MIB=3`, the 429s began after 341 replies that came to 0.53 MiB.

### What's called proved

In a scratch copy I made these five slips together, and `stet prove` still proved all 181 claims. The
committed code has none of them. README.md now says where those proofs stop.

- A revision saves its steps without the fit, but reports the fitted total.
- Loading marks every void letter as valid, before it hands the rows to the proved code.
- `GET /proposals/:id` lists no letters at all.
- A new proposal starts with the lead's letter already signed.
- A write's check of its token never refuses.
