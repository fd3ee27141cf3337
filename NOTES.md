# Notes

## Open questions

SPEC.md leaves these open. Each has the answer that the program gives today.

- **Does a void letter come back if a change is undone?** No. The spec says that a letter
  *remains* valid, and its signer may already have been told that it's void. A rearrangement can be
  previewed, so that nobody loses letters by trying one.
- **Which documents are required?** A subcontract for each partner, and a commitment letter from
  each institution and each member of staff. The service keeps their terms, and not their files.
- **What happens to the costs of a partner that drops out?** They pass, with its staff, to an
  institution that the office names. Cutting the work is a separate edit, so no cost goes unasked.
- **Does the lead charge overhead on subcontracts?** Its entered rules say on how much of each. A
  subcontract's amount includes the partner's own overhead.
- **What does the deadline do?** From that moment on, a proposal takes no change and no letter,
  until the office enters a later deadline.
- **May an office learn how many proposals the others have entered?** It can, since all proposals
  are numbered from one counter. It can't tell whose they are, or whether they're still there.
  Random ids would hide that, but would change the API.
- **How many proposals may an office store?** Any number, of about 10 MB at most, so an office could
  fill the disk that all of them share. A quota would stop that, and would need a number.
- **May the admin reach an office's proposals?** Yes, by giving itself that office's new token. The
  office would notice, since its own token stops working.

## Rules that must always hold

1. A proposal has exactly one lead, and its lead investigator works there.
2. Each partner has one subcontract, from the lead. No institution subcontracts to itself.
3. Changing the lead, or losing a partner, preserves every direct cost to the cent.
4. The total counts each direct cost once, plus each institution's overhead under its own rules.
5. A letter is valid only while its signer's role, its recipient and its amount are all unchanged,
   and nobody is asked to sign again unless their letter changed.
6. A change is saved whole or not at all, and only before the deadline.
7. No grants office sees or changes another's proposals.
8. Once the admin has been given an office's new token, nothing is saved for its old one.

## Other rules

- Institutions and their overhead rules are entered for each proposal, so a new rate in one never
  changes another.
- A proposal has up to 100 institutions, 500 staff and 5,000 lines. A line or a cap is 0 to
  1,000,000,000.00, and a rate is 0 to 300% with two decimal places at most. All amounts are whole
  cents of one currency.
- An id within a proposal has 1 to 40 lower-case letters, digits, hyphens or underscores. A name,
  a title or a description has 1 to 300 characters, and isn't all white space.
- A new proposal's body may be 10 MiB, and any other 512 KiB.
- Only a partner can be promoted, so an institution that's new to the proposal is added first.
- The lead can leave only in a lead change. A proposal may have no partners.
- A letter has its signer's and its recipient's names, so renaming either voids it.
- Only each signer's latest letter is kept, and it's dropped when they leave the proposal.
- A person can't be removed while they hold a budget line or are the lead investigator.
- A deadline can't be set in the past. A proposal can still be read or deleted after its deadline.
  Deadlines are shown in UTC, and one that falls after 9999 there has a year such as `+010000`.
- An office's writes take turns. One that has waited 20 seconds gets 429 `busy`, and isn't made.
  Replacing an office's token waits for the writes that are under way.
- Each copy of the server counts kept replies by itself, and starts afresh when it's restarted.
  Once an office's allowance is spent, even a repeat of a write that was made gets 429.
- The admin is office 1, and can keep proposals of its own. A token that it hands out for office 1
  opens just those, and outlasts a change of `ADMIN_TOKEN`.
- `/healthz` doesn't check the database.
