# Notes

## Open questions

SPEC.md leaves these open. Each has the answer that the program gives today.

- **Does a void letter come back if a change is undone?** No. The spec says that a letter
  *remains* valid, and its signer may already have been told that it's void. A rearrangement can be
  previewed, so that nobody loses letters by trying one.
- **Which documents are required?** A subcontract for each partner, and a commitment letter from
  each institution and each member of staff. The service keeps their terms, and not their files.
- **What happens to the costs of a partner that drops out?** They pass, with its staff, to an
  institution that the office names. Cutting the work is a separate edit, so no cost goes unasked.
- **Does the lead charge overhead on subcontracts?** Its entered rules say on how much of each. A
  subcontract's amount includes the partner's own overhead.
- **What does the deadline do?** From that moment on, a proposal takes no change and no letter,
  until the office enters a later deadline.

## Rules that must always hold

1. A proposal has exactly one lead, and its lead investigator works there.
2. Each partner has one subcontract, from the lead. No institution subcontracts to itself.
3. Changing the lead, or losing a partner, preserves every direct cost to the cent.
4. The total counts each direct cost once, plus each institution's overhead under its own rules.
5. A letter is valid only while its signer's role, its recipient and its amount are all unchanged,
   and nobody is asked to sign again unless their letter changed.
6. A change is saved whole or not at all, and only before the deadline.
7. No grants office sees or changes another's proposals.
