# Changing the Lead Institution

An HTTP service on Postgres for grants offices. It turns a partner in a joint research proposal
into the lead, and rebuilds the subcontracts, overhead and commitment letters around it.

## Running it

Build it with `stet build`, or with `stet release` to ship it. It needs Postgres 14 or later, and
creates its own tables. With `DATABASE_URL` set to an empty database:

    export ADMIN_TOKEN=$(openssl rand -hex 16)
    tmp/main &

It listens on 127.0.0.1:8080, unless you set `HOST` or `PORT`. Add an office, and get its token:

    api=127.0.0.1:8080 admin="Authorization: Bearer $ADMIN_TOKEN"
    curl $api/offices -H "$admin" --json '{"name": "North grants office"}'
    office="Authorization: Bearer $(curl -X POST $api/offices/2/token -H "$admin" | cut -d '"' -f 4)"

Enter [a proposal](examples/reef-study.json), record a partner's letter, and then move the lead
investigator to another partner:

    curl $api/proposals -H "$office" --json @examples/reef-study.json
    curl $api/proposals/1/letters -H "$office" --json '{"signer": "south",
      "signer_name": "South College", "role": "partner", "recipient": "north",
      "recipient_name": "North University", "amount_cents": 1800000}'
    curl $api/proposals/1/lead-change -H "$office" --json '{"new_lead": "west", "lead_investigator": "ada"}'

The reply says that the total went from 359,500.00 to 388,800.00, and that South has to sign
again, because its letter's recipient changed.

## Routes

| Route | Body | Reply |
|-|-|-|
| `POST /offices` (admin) | `name` | Its `id` |
| `POST /offices/:id/token` (admin) | | A `token`, which replaces its last |
| `POST /proposals` | As in the example | The proposal, with its `budget` and `letters` |
| `GET /proposals` | | `items`, and a `next` to send as `?after=` |
| `GET /proposals/:id` | | The proposal, with its `budget` and `letters` |
| `DELETE /proposals/:id` | | 204 |
| `POST /proposals/:id/lead-change` | `new_lead`, `lead_investigator`, and optionally `moving_staff`, `moving_lines`, `former_lead_leaves`, `leaving_staff` | A report |
| `POST /proposals/:id/withdrawal` | `partner`, the `successor` that takes its staff and lines, and optionally `leaving_staff` | A report |
| `POST /proposals/:id/revision` | `steps`, and optionally `fit` | A report |
| Any of those three, plus `/preview` | The same | The report, with nothing saved |
| `POST /proposals/:id/letters` | A signed letter's terms, as `letters` lists them | 204 |
| `PATCH /proposals/:id` | Any of `title`, `sponsor`, `deadline` | A report |
| `PUT /proposals/:id/lead-investigator` | `person`, who works at the lead | A report |
| `PUT /proposals/:id/institutions/:code` | `name`, `overhead` | A report |
| `PUT`, `DELETE /proposals/:id/staff/:code` | `name`, `institution` | A report |
| `PUT`, `DELETE /proposals/:id/lines/:code` | `description`, `category`, `amount_cents`, `holder` | A report |
| `GET /healthz` (anyone) | | 200 when it's ready |

A **report** has the `previous_total_cents`, the new `budget` with its subcontracts, the
`moved_staff` and `moved_lines`, and the `released_letters`: the latest letter, valid or void, of each
signer who left. Its `letters` are `valid`, `unsigned`, or to `sign_again`, each of which says what
`changed`. Its `changed_amounts` has the `id`, `from_cents` and `to_cents` of each line whose amount
differs, sorted by id, with null for a line that wasn't there or is gone.

A malformed body gets 400, and so does a `POST`, `PUT`, `PATCH` or `DELETE` with anything after a `?`.
A change that the proposal refuses gets 409, with a `code` such as `not_a_partner`, `outdated_letter`
or `past_deadline`.

A **revision** makes up to 1,000 `steps` in order, as one change. Each is an object with one key, and
does what its route would. The first that's refused refuses them all, with a `field` like `steps[0]`.
The letters, the report and the deadline are judged only on how the revision starts and ends.

| A step's key | It holds |
|-|-|
| `lead_change`, `withdrawal`, `lead_investigator`, `details` (the `PATCH`) | That route's body |
| `put_institution`, `put_person`, `put_line` | That route's body, plus `id` |
| `remove_person`, `remove_line` | Just `id` |

Its `fit` comes after the steps, and has `ceiling_cents` and optionally `trim`, a list of
`{"line", "floor_cents"}` that names no line twice. While the total is above the ceiling, the next
line in `trim` is lowered to the largest amount that fits, but never below its floor, which is 0 by
default. If that's not enough, the reply is 409 `over_ceiling`, and gives the lowest total that was
reached. A line that isn't there gets 409 `unknown_line`. The `field` of both is `fit`.

    curl $api/proposals/1/revision/preview -H "$office" --json '{"steps": [{"remove_line": {"id": "sonar"}}],
      "fit": {"ceiling_cents": 33000000, "trim": [{"line": "boat", "floor_cents": 200000}, {"line": "ben-pay"}]}}'

To retry a write safely, send an `Idempotency-Key` header. For a day, a repeat gets the first reply,
or 409 `already_done` if that was over 1 MiB. Each office may have 2,048 MiB of replies kept in a
day, or `KEPT_REPLIES_MIB` if you set that. Once that's spent, a write with a new key gets 429 and
isn't made, while a repeat, or a write with no key, is answered as usual.

The allowance counts as spent once less than 2,050 KiB of it is left, which is room for two of the
largest replies. Each key counts as 1 KiB, plus any reply that's kept, rounded up to a whole KiB. So with
`KEPT_REPLIES_MIB=3` the 429s begin after 341 reports on the example, which come to about 0.53 MiB.

## How it works things out

**Moving.** In a lead change, the lead investigator and any `moving_staff` go to the new lead. A
line's `holder` is a person, whom it follows, or an institution, where it stays unless it's among
the `moving_lines`. The former lead becomes a partner, or leaves everything to the new lead.

**Leaving.** In a lead change or a withdrawal, `leaving_staff` lists the ids of people who leave the
proposal, wherever they work. An id that's given twice counts once. They aren't moved or asked to
sign, and their latest letter is released. The reply is 409 for an id that isn't on the staff
(`unknown_person`), or for someone who's also in `moving_staff` (`moving_and_leaving`), would be the
lead investigator (`investigator_not_at_lead`) or holds a line (`person_has_lines`). So reassign or
remove a leaver's lines first, which a revision can do in the same change.

**Overhead.** Each institution adds its `rate_percent` to its direct costs, apart from those in its
`excluded_categories`. The categories are `salary`, `benefits`, `equipment`, `travel`, `supplies`,
`tuition`, `participant_support` and `other`. A partner's subcontract is its direct costs plus its
overhead. The lead also adds its rate to each subcontract, up to its `subcontract_cap_cents` if it
has one. Overhead is rounded once for each institution, and half a cent goes up.

**Letters.** Any change to a letter's terms voids it for good, whichever route made the change. A
revision counts as one change.

| Signer's role | Recipient | Amount |
|-|-|-|
| `lead` | The sponsor, whose id is `null` | The total |
| `partner` | The lead | Its subcontract |
| `lead_investigator` or `staff` | Their institution | The lines that they hold |

**The deadline.** A change, a letter or a new proposal is checked against the deadline that it would
save, both before and after its rows are written. If it was held up until then, it gets 409
`past_deadline` and saves nothing. What follows the second check isn't covered: making the reply,
keeping it for repeats, and the commit itself. So a write can still end late by as long as those take,
as when the database's disk or network stalls.

## What's proved, and what's tested

The proofs cover every call that returns. They say nothing of one that panics or runs out of time.
They're about the parts that a route is built from. That a route joins those parts rightly, and
replies with what it saved or loaded, is only tested.

These are proved of a proposal in memory:

- A proposal has exactly one lead, and its lead investigator works there. Every person and line
  belongs to one of its institutions, and it stays within its limits on size.
- A new proposal holds just what was entered. An edit to an institution, a person, a line or the
  lead investigator does what was asked and nothing else. A new proposal or an edit is refused only
  if it would break the rule above, or remove something that isn't there. A refusal changes nothing.
- Each partner has one subcontract, from the lead, and no institution has one with itself.
- A lead change or a withdrawal keeps every line's amount, category and description. It moves just
  the staff and lines described above, and removes just the people in `leaving_staff`. It's refused
  only if it names an institution, a person or a line that's missing or can't play that part, such
  as a new lead that isn't a partner, or someone who can't leave.
- The total counts each direct cost once, plus each institution's overhead under its own rules. It's
  never less than the direct costs, or than any subcontract, and cutting lines never raises it.
- Exactly one letter is needed from each institution and each person, with the terms in the table
  above.
- After a change, a letter is valid exactly if it was valid before and the proposal still needs
  one with the same terms. Otherwise it's kept as void, until its signer signs again or leaves.
- A report lists every needed letter that isn't valid. It's under `sign_again`, with just what
  changed, if its signer has a void one, and otherwise under `unsigned`.
- A report gives the totals before and after, and just the staff and lines that moved. It releases
  just the signers who left and had signed, once each, from their latest letter. It lists just the
  amounts that differ, once each and sorted by id. Nobody who ends up off the staff is listed as
  moved, or is asked to sign.
- A revision voids no letter whose terms end unchanged, and makes none valid. It changes no line's
  amount, category or description unless a step puts or removes that line, or `trim` names it.
- A fit ends within its ceiling, and changes nothing if the total was within it already. It changes
  only the amounts of the lines in `trim`, raises none, and cuts none below its floor or before the
  earlier ones are down to theirs. Any more on the last line that it cut would pass the ceiling.
- A fit is refused only if it names a line that isn't there, or if no cuts that it allows would reach
  the ceiling. Then the total that it gives is the lowest that they could reach.

These are proved of saving and loading. A proof can't see what a SQL statement does, so they cover
turning a proposal into rows, and rows back into a proposal.

- The rows that are made for a change hold the whole changed proposal, and each letter, valid or
  void. No two letters share a row. The same goes for a new proposal, except that the row with its
  title, sponsor, deadline, lead and lead investigator is only tested.
- Those rows, in any order, turn back into the same proposal. A letter whose row says that it's
  valid comes back valid exactly if the proposal needs it, and a void one never does.
- Each write to a proposal first asks for a row lock and then runs the check of its token. A change
  asks for a second lock before it reads the proposal. Which rows are locked, and which tokens the
  check refuses, are only tested.
- A revision with a ceiling only succeeds if the total that it reports is within it. That it saves
  that same total is only tested.
- A change, a letter or a new proposal only succeeds if the clock was before the deadline that it
  would save, when it was read after the calls that save its rows and one more statement. That this
  statement leaves the commit no lock to wait for is only tested.

It's also proved that a caller is in the admin's office exactly if they're signed in with no stored
token. That only `ADMIN_TOKEN` signs in that way, and that office 1 can't be given a token, are only
tested.

The compiler checks that no route writes to a proposal in any other way, apart from deleting it, and
that only the route for letters can sign a letter of an existing proposal.

These are only tested:

- That each route, and each step of a revision, makes the edit that was asked for or is rightly
  refused. Generated histories go through the routes, and each report and each reloaded proposal is
  compared with a separate model.
- That the right rows are written and read back, so that a valid letter stays valid and a void one
  stays void.
- That a new proposal starts with no letter signed, and that `GET /proposals/:id` shows the right
  budget and letters.
- The JSON, a refusal's `code`, `field` and message, which of several refusals comes first, the
  numbers in the limits, and that a preview gives the same reply and saves nothing.
- That a write with a query is refused on every route, and saves nothing.
- That no office can see or change another's proposals, and nor can the admin's token. No reply
  shows whether one is there, though a new proposal's id shows how many have been entered.
- That a replaced token stops working, even for requests that had already arrived.
- That other offices are served while one office's writes are waiting, and that its kept replies
  stay within its allowance. That a repeat gets the same reply once the allowance is spent.
- That simultaneous changes take turns, and that a crash or a lost reply never saves half of one.
- That generated requests get no 500, and that the largest allowed proposal doesn't overflow or run
  out of time. On it, 1,000 steps and a `trim` of every line are answered within five seconds.

At run time, Postgres checks on each write that the lead investigator is at the lead, and that no
person or line is left without an institution. Each load checks those again.

NOTES.md has the limits, and the smaller rules.
