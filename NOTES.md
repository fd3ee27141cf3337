# Notes

## Rules that must always hold

1. A proposal has exactly one lead, and its lead investigator works there.
2. Each partner has one subcontract, from the lead. No institution subcontracts to itself.
3. Changing the lead, or losing a partner, preserves every direct cost to the cent. A revision changes
   no direct cost unless a step puts or removes that line, or `trim` names it.
4. The total counts each direct cost once, plus each institution's overhead under its own rules.
5. A letter is valid only while its signer's role, its recipient and its amount are all unchanged,
   and nobody is asked to sign again unless their letter changed. A revision is one change, however
   many steps it has, so it costs no letter whose terms end unchanged.
6. A change is saved whole or not at all, and only if all of its rows were written before the
   deadline. Making its reply, keeping that for repeats, and the commit itself may still end later.
7. No grants office sees or changes another's proposals.
8. Once the admin has been given an office's new token, nothing is saved for its old one.
9. A revision with a ceiling never saves a total above it, and one more cent on the last line that
   it cut would pass the ceiling. Trimming never raises a line, or cuts it below its floor.
10. Nobody who left in a change is listed as moved by it, or is asked to sign. Its report releases
    just the signers who left and had signed, once each, from their latest letter.
11. A write that has a query saves nothing.
12. An office's kept replies stay within its allowance, and a spent allowance never hides that a write
    was saved. The count has two limits. Each copy of the server counts by itself, and starts afresh
    when it's restarted. And if the database commits a write but never confirms it, that reply is kept
    without being counted.

## The order of refusals

A request that has several faults gets the first of these.

1. A write that has a query gets 401 without a valid token, even if there's no such route, and
   otherwise 400. That comes before a 403, 404, 405, 413 or 429.
2. Once an office's allowance is spent, a new key gets 429. That comes after any 403, 413 or malformed
   key, and before any refusal of what the write asks for. A used key on a different request still gets
   409 `key_reused`. Replacing a token keeps no reply and is never a repeat, so with any key it gets 429.
3. A body with any malformed part gets 400, and then a proposal that isn't there gets 404. A `PATCH` is
   the exception, since its fields are only checked once its proposal has been found.
4. A change that the proposal refuses gets 409. In a revision, that's for the first step that's
   refused, and then `unknown_line` or `over_ceiling` from its fit.
5. A change that's late gets 409 `past_deadline`.
6. A lead change or a withdrawal is refused for its `leaving_staff` last of all. It gets
   `unknown_person`, `moving_and_leaving`, `investigator_not_at_lead` or `person_has_lines`, in that
   order, for anyone in the list. As a revision's step, it gets these after its other refusals, but
   before `past_deadline`.

## Other rules

- Institutions and their overhead rules are entered for each proposal, so a new rate in one never
  changes another.
- A proposal has up to 100 institutions, 500 staff and 5,000 lines. A line or a cap is 0 to
  1,000,000,000.00, and a rate is 0 to 300% with two decimal places at most. All amounts are in one
  currency.
- An id within a proposal has 1 to 40 lower-case letters, digits, hyphens or underscores. A name,
  a title or a description has 1 to 300 characters, and isn't all white space.
- A new proposal's body may be 10 MiB, and any other 512 KiB, however many steps it has.
- Only a partner can be promoted, so an institution that's new to the proposal is added first.
- The lead can leave only in a lead change. A proposal may have no partners.
- A letter has its signer's and its recipient's names, so renaming either voids it.
- The service keeps the terms of subcontracts and letters, and not their files.
- Only each signer's latest letter is kept, and it's dropped when they leave the proposal. One who
  is removed and put back within a revision hasn't left, and keeps their letter, valid or void.
- A person can't be removed while they hold a budget line or are the lead investigator.
- From its deadline on, a proposal takes no change and no letter, until the office enters a later
  deadline. It can still be read or deleted. A past deadline can't be saved, though a revision may
  pass through one. Deadlines are shown in UTC, and one that falls after 9999 there has a year such
  as `+010000`.
- A ceiling may be up to 2^63 - 1 cents. A `fit` of `null` is the same as none.
- An office's writes take turns. One that has waited 20 seconds for its turn gets 429 `busy`, and
  isn't made. One that's still waiting in the database after 30 seconds gets 503. Replacing an office's
  token waits for the writes that are under way.
- An office may store any number of proposals. They're all numbered from one counter, so an office
  can tell how many the others have entered.
- The admin can reach an office's proposals by giving itself that office's new token.
- The admin is office 1, and can keep proposals of its own. Only `ADMIN_TOKEN` opens those. Asking
  for office 1's token gets 404, and one that an earlier build handed out gets 401.
- `/healthz` doesn't check the database.
