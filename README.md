# Changing the Lead Institution

This is an HTTP service for university grants offices, which keeps its data in Postgres. It rearranges
a joint research proposal when its lead investigator moves or an institution drops out.

A joint proposal asks a sponsor to pay for work at several institutions. One of them is the **lead**,
which the sponsor pays, and where the **lead investigator** works. Each of the others is a **partner**,
which the lead pays through a **subcontract**. The budget is made of **lines**, each of which is one
direct cost, and every institution adds a percentage to its costs as **overhead**. Each institution and
each person on the staff signs a commitment **letter**, which states their role, the recipient that
they commit to, and an amount.

The service's main job is a **lead change**. It turns a partner into the lead, moves the staff and
their lines, and works out the subcontracts and the overhead afresh. Then it reports the new total and
the letters that have to be signed again. Every amount is a whole number of cents.

## Trying it

You need `stet`, `curl`, `jq` and `openssl`, and Postgres 14 or later has to be installed. Run these
commands in one shell, from this folder.

First build the service and start it. `with-database` starts a Postgres of its own for as long as the
service runs, and says where it keeps the data. The last command waits until the service is ready.

    stet build
    export ADMIN_TOKEN=$(openssl rand -hex 16)
    kit/bin/with-database tmp/main &
    api=127.0.0.1:8080
    curl -s --retry 30 --retry-delay 1 --retry-connrefused $api/healthz

As the admin, add a grants office and get its token.

    admin="Authorization: Bearer $ADMIN_TOKEN"
    id=$(curl -s $api/offices -H "$admin" --json '{"name": "North grants office"}' | jq .id)
    office="Authorization: Bearer $(curl -s -X POST $api/offices/$id/token -H "$admin" | jq -r .token)"

As that office, enter [the reef study](examples/reef-study.json). North leads it, South and West are its
partners, and Ada is its lead investigator. Then record that South has signed its letter.

    study=$api/proposals/$(curl -s $api/proposals -H "$office" --json @examples/reef-study.json | jq .id)
    curl -s $study/letters -H "$office" --json '{"signer": "south",
      "signer_name": "South College", "role": "partner", "recipient": "north",
      "recipient_name": "North University", "amount_cents": 1800000}'

Now Ada moves to West, and West takes the lead.

    curl -s $study/lead-change -H "$office" --json '{"new_lead": "west", "lead_investigator": "ada"}' |
      jq -c '{previous_total_cents}, (.budget | {total_cents}), {moved_staff}, .letters.sign_again[]'

That prints these parts of the reply. The last line is wrapped here.

    {"previous_total_cents":35950000}
    {"total_cents":38880000}
    {"moved_staff":[{"id":"ada","from":"north","to":"west"}]}
    {"letter":{"signer":"south","signer_name":"South College","role":"partner","recipient":"west",
      "recipient_name":"West Institute","amount_cents":1800000},
      "replaces":{"signer":"south","signer_name":"South College","role":"partner","recipient":"north",
      "recipient_name":"North University","amount_cents":1800000},"changed":["recipient"]}

The total rose from 35950000 cents to 38880000. No direct cost changed, but West charges more overhead
than North did. South has to sign again, because its letter now goes to West. When you're done, stop
the service and its database with `kill $!`.

To run it for real, build it with `stet release`, and set `ADMIN_TOKEN` and `DATABASE_URL`. The database
can be empty, since the service creates its own tables. It listens on 127.0.0.1:8080, unless you set
`HOST` or `PORT`.

## Routes

Every route but `/healthz` needs a token, sent as in the example. An office sees only its own proposals.

| Route | Body | Reply |
|-|-|-|
| `POST /offices` (admin) | `name` | Its `id` |
| `POST /offices/:id/token` (admin) | | A `token`, which replaces its last |
| `POST /proposals` | As in the example | The proposal, with its `budget` and `letters` |
| `GET /proposals` | | A page of `items`, and a `next` if there are more |
| `GET /proposals/:id` | | The proposal, with its `budget` and `letters` |
| `DELETE /proposals/:id` | | 204 |
| `POST /proposals/:id/lead-change` | `new_lead`, `lead_investigator`, and optionally `moving_staff`, `moving_lines`, `former_lead_leaves`, `leaving_staff` | A report |
| `POST /proposals/:id/withdrawal` | `partner`, the `successor` that takes its staff and lines, and optionally `leaving_staff` | A report |
| `POST /proposals/:id/revision` | `steps`, and optionally `fit` | A report |
| Any of those three, plus `/preview` | The same | The report, with nothing saved |
| `POST /proposals/:id/letters` | A signed letter's terms, as `letters` lists them | 204 |
| `PATCH /proposals/:id` | Any of `title`, `sponsor`, `deadline` | A report |
| `PUT /proposals/:id/lead-investigator` | `person`, who works at the lead | A report |
| `PUT /proposals/:id/institutions/:code` | `name`, `overhead` | A report |
| `PUT`, `DELETE /proposals/:id/staff/:code` | `name`, `institution` | A report |
| `PUT`, `DELETE /proposals/:id/lines/:code` | `description`, `category`, `amount_cents`, `holder` | A report |
| `GET /healthz` (anyone) | | 200 when it's ready |

`GET /proposals` takes a `limit` of 1 to 100, which is 100 if it's left out. For the next page, send
the reply's `next` as `after`, as in `/proposals?limit=20&after=…`.

**A `PUT` replaces the whole entry,** so whatever it leaves out is dropped. If you put an institution
with just its name and its rate, it loses its cap and its excluded categories. A `PATCH` keeps what it
leaves out.

**A change isn't tied to its preview.** It's made to the proposal as it stands when the change is
saved, so if a colleague has edited that since, the report may differ from the one that you saw.

A **report** has the `previous_total_cents`, the new `budget` with its subcontracts, the
`moved_staff` and `moved_lines`, and the `released_letters`: the latest letter, valid or void, of each
signer who left. Its `letters` are `valid`, `unsigned`, or to `sign_again`, each of which says what
`changed`. Its `changed_amounts` has the `id`, `from_cents` and `to_cents` of each line whose amount
differs, sorted by id, with null for a line that wasn't there or is gone.

A malformed body gets 400, and so does a `POST`, `PUT`, `PATCH` or `DELETE` with anything after a `?`.
A change that the proposal refuses gets 409, with a `code` such as `not_a_partner`, `outdated_letter`
or `past_deadline`. [NOTES.md](NOTES.md) gives the order of refusals, the limits and the smaller rules.

A **revision** makes up to 1,000 `steps` in order, as one change. Each is an object with one key, and
does what its route would. The first that's refused refuses them all, with a `field` like `steps[0]`.
The letters, the report and the deadline are judged only on how the revision starts and ends.

| A step's key | It holds |
|-|-|
| `lead_change`, `withdrawal`, `lead_investigator`, `details` (the `PATCH`) | That route's body |
| `put_institution`, `put_person`, `put_line` | That route's body, plus `id` |
| `remove_person`, `remove_line` | Just `id` |

Its `fit` comes after the steps, and has `ceiling_cents` and optionally `trim`, a list of
`{"line", "floor_cents"}` that names no line twice. While the total is above the ceiling, the next
line in `trim` is lowered to the largest amount that fits, but never below its floor, which is 0 by
default. If that's not enough, the reply is 409 `over_ceiling`, and gives the lowest total that was
reached. A line that isn't there gets 409 `unknown_line`. The `field` of both is `fit`.

This revision drops the example's sonar, and then trims its boat and Ben's pay to reach a ceiling:

    {"steps": [{"remove_line": {"id": "sonar"}}],
     "fit": {"ceiling_cents": 33000000, "trim": [{"line": "boat", "floor_cents": 200000}, {"line": "ben-pay"}]}}

To retry a write safely, send an `Idempotency-Key` header. For a day, a repeat gets the first reply,
or 409 `already_done` if that was over 1 MiB. Each office may have 2,048 MiB of replies kept in a
day, or `KEPT_REPLIES_MIB` if you set that. Once that's spent, a write with a new key gets 429 and
isn't made, while a repeat, or a write with no key, is answered as usual.

The allowance counts as spent once less than 2,050 KiB of it is left, which is room for two of the
largest replies. Each key counts as 1 KiB, plus any reply that's kept, rounded up to a whole KiB. So with
`KEPT_REPLIES_MIB=3` the 429s begin after 341 reports on the example, which come to about 0.53 MiB.

## How it works things out

**Moving.** In a lead change, the lead investigator and any `moving_staff` go to the new lead. A
line's `holder` is a person, whom it follows, or an institution, where it stays unless it's among
the `moving_lines`. The former lead becomes a partner, or leaves everything to the new lead.

**Leaving.** In a lead change or a withdrawal, `leaving_staff` lists the ids of people who leave the
proposal, wherever they work. An id that's given twice counts once. They aren't moved or asked to
sign, and their latest letter is released. The reply is 409 for an id that isn't on the staff
(`unknown_person`), or for someone who's also in `moving_staff` (`moving_and_leaving`), would be the
lead investigator (`investigator_not_at_lead`) or holds a line (`person_has_lines`). So reassign or
remove a leaver's lines first, which a revision can do in the same change.

**Overhead.** Each institution adds its `rate_percent` to its direct costs, apart from those in its
`excluded_categories`. The categories are `salary`, `benefits`, `equipment`, `travel`, `supplies`,
`tuition`, `participant_support` and `other`. A partner's subcontract is its direct costs plus its
overhead. The lead also adds its rate to each subcontract, up to its `subcontract_cap_cents` if it
has one. Overhead is rounded once for each institution, and half a cent goes up.

**Letters.** Any change to a letter's terms voids it for good, whichever route made the change. A
revision counts as one change.

| Signer's role | Recipient | Amount |
|-|-|-|
| `lead` | The sponsor, whose id is `null` | The total |
| `partner` | The lead | Its subcontract |
| `lead_investigator` or `staff` | Their institution | The lines that they hold |

**The deadline.** A change, a letter or a new proposal is checked against the deadline that it would
save, both before and after its rows are written. If it was held up until then, it gets 409
`past_deadline` and saves nothing. What follows the second check isn't covered: making the reply,
keeping it for repeats, and the commit itself. So a write can still end late by as long as those take,
as when the database's disk or network stalls.

## What's proved, and what's tested

`stet prove` checks the proofs, and `stet test --scripts` runs the tests.

A proof covers every call that returns, and says nothing of one that panics or runs out of time. The
proofs are about the parts that a route is built from, such as a proposal in memory. That a route joins
those parts rightly, and replies with what it saved or loaded, is only tested. For that, generated
histories go through the routes, and each report and each reloaded proposal is compared with a separate
model. They test that each route, and each step of a revision, makes the edit that was asked for or is
rightly refused.

The numbers below are those of the rules in [NOTES.md](NOTES.md).

### One lead, and its subcontracts (rules 1 and 2)

These are proved:

- A proposal has exactly one lead, and its lead investigator works there. Every person and line
  belongs to one of its institutions, and it stays within its limits on size.
- A new proposal holds just what was entered. An edit to an institution, a person, a line or the
  lead investigator does what was asked and nothing else. A new proposal or an edit is refused only
  if it would break the rule above, or remove something that isn't there. A refusal changes nothing.
- Each partner has one subcontract, from the lead, and no institution has one with itself.

At run time, Postgres checks on each write that the lead investigator is at the lead, and that no
person or line is left without an institution. Each load checks those again.

### Direct costs and the total (rules 3 and 4)

These are proved:

- A lead change or a withdrawal keeps every line's amount, category and description. It moves just
  the staff and lines described above, and removes just the people in `leaving_staff`. It's refused
  only if it names an institution, a person or a line that's missing or can't play that part, such
  as a new lead that isn't a partner, or someone who can't leave.
- A revision changes no line's amount, category or description unless a step puts or removes that
  line, or `trim` names it.
- The total counts each direct cost once, plus each institution's overhead under its own rules. It's
  never less than the direct costs, or than any subcontract, and cutting lines never raises it.

It's only tested that `GET /proposals/:id` shows the right budget.

### Letters and reports (rules 5 and 10)

These are proved:

- Exactly one letter is needed from each institution and each person, with the terms in the table
  above.
- After a change, a letter is valid exactly if it was valid before and the proposal still needs
  one with the same terms. Otherwise it's kept as void, until its signer signs again or leaves. So a
  revision voids no letter whose terms end unchanged, and makes none valid.
- A report lists every needed letter that isn't valid. It's under `sign_again`, with just what
  changed, if its signer has a void one, and otherwise under `unsigned`.
- A report gives the totals before and after, and just the staff and lines that moved. It lists just
  the amounts that differ, once each and sorted by id.
- A report releases just the signers who left and had signed, once each, from their latest letter.
  Nobody who ends up off the staff is listed as moved, or is asked to sign.

The compiler checks that only the route for letters can sign a letter of an existing proposal. It's only
tested that a new proposal starts with no letter signed, and that `GET /proposals/:id` shows the right
letters.

### Ceilings (rule 9)

These are proved:

- A fit ends within its ceiling, and changes nothing if the total was within it already. It changes
  only the amounts of the lines in `trim`, raises none, and cuts none below its floor or before the
  earlier ones are down to theirs. Any more on the last line that it cut would pass the ceiling.
- A fit is refused only if it names a line that isn't there, or if no cuts that it allows would reach
  the ceiling. Then the total that it gives is the lowest that they could reach.
- A revision with a ceiling only succeeds if the total that it reports is within it.

It's only tested that the revision saves that same total.

### Saving whole, and in time (rule 6)

A proof can't see what a SQL statement does, so these are proved of what's sent to the database, and of
what's made from its rows:

- The rows that are made for a change hold the whole changed proposal, and each letter, valid or
  void. No two letters share a row. The same goes for a new proposal, apart from the row with its
  title, sponsor, deadline, lead and lead investigator.
- Those rows, in any order, turn back into the same proposal. A letter whose row says that it's
  valid comes back valid exactly if the proposal needs it, and a void one never does.
- A change, a letter or a new proposal only succeeds if the clock was before the deadline that it
  would save, when it was read after the calls that save its rows and one more statement.

The compiler checks that no route writes to a proposal in any other way, apart from deleting it. These
are only tested:

- The right rows are written and read back, including a new proposal's own row. So a valid letter stays
  valid, and a void one stays void.
- That last statement leaves the commit no lock to wait for.
- Simultaneous changes take turns, and a crash or a lost reply never saves half of one.
- A preview gives the same reply as its change, and saves nothing.

### Offices and their tokens (rules 7 and 8)

These are proved:

- Each write to a proposal first asks for a row lock and then runs the check of its token. A change
  asks for a second lock before it reads the proposal.
- A caller is in the admin's office exactly if they're signed in with no stored token.

These are only tested:

- The right rows are locked, and the check refuses the right tokens. A replaced token stops working,
  even for requests that had already arrived.
- Only `ADMIN_TOKEN` signs in with no stored token, and office 1 can't be given a token.
- No office can see or change another's proposals, and nor can the admin's token. No reply shows
  whether one is there, though a new proposal's id shows how many have been entered.

### Requests, and the allowance (rules 11 and 12)

Nothing here is proved. These are only tested:

- A write with a query is refused on every route, and saves nothing.
- An office's kept replies stay within its allowance, apart from the limits that rule 12 gives. A repeat
  gets the same reply once the allowance is spent.
- Other offices are served while one office's writes are waiting.
- The JSON, the numbers in the limits, a refusal's `code`, `field` and message, and which of several
  refusals comes first are as described.
- Generated requests get no 500, and the largest allowed proposal doesn't overflow or run out of time.
  On it, 1,000 steps and a `trim` of every line are answered within five seconds.
