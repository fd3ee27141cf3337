// The tables.
import server/db
import server/idempotency_sql

pub type Migrations {}

// At startup the server runs any of these that it hasn't run before. To change a table, add a step
// at the end, and never edit one that has run.
pub Migrations is db.Schema {
  steps = [
    db.app_id("010c290b2c76a2ee"),
    idempotency_sql.create_table,
    db.step(
      "create_office",
      """
        create table office (
          id bigserial primary key,
          name text not null,
          token_hash bytea unique);
        insert into office (name) values ('admin')
        """,
    ),
    // The lead is one column, so there can't be two or none. A row that changes is deleted and
    // added again, so the keys within a proposal are deferred. `deadline.finish_in_time` checks
    // them once every row is written.
    db.step(
      "create_proposal",
      """
        create table proposal (
          id bigserial primary key,
          office_id bigint not null references office,
          title text not null,
          sponsor text not null,
          deadline timestamptz not null,
          lead text not null,
          lead_investigator text not null);
        create index proposal_by_office on proposal (office_id, id);

        create table institution (
          proposal_id bigint not null references proposal on delete cascade,
          id text not null,
          name text not null,
          rate_percent numeric(5, 2) not null check (rate_percent >= 0),
          excluded_categories text[] not null,
          subcontract_cap_cents bigint check (subcontract_cap_cents >= 0),
          primary key (proposal_id, id));

        create table person (
          proposal_id bigint not null references proposal on delete cascade,
          id text not null,
          name text not null,
          institution text not null,
          primary key (proposal_id, id),
          unique (proposal_id, institution, id),
          foreign key (proposal_id, institution) references institution initially deferred);

        create table budget_line (
          proposal_id bigint not null references proposal on delete cascade,
          id text not null,
          description text not null,
          category text not null,
          amount_cents bigint not null check (amount_cents >= 0),
          institution text,
          person text,
          primary key (proposal_id, id),
          constraint has_one_holder check (num_nonnulls(institution, person) = 1),
          foreign key (proposal_id, institution) references institution initially deferred,
          foreign key (proposal_id, person) references person initially deferred);
        create index line_by_institution on budget_line (proposal_id, institution);
        create index line_by_person on budget_line (proposal_id, person);

        alter table proposal add constraint investigator_is_at_lead
          foreign key (id, lead, lead_investigator) references person (proposal_id, institution, id)
          initially deferred
        """,
    ),
    // A void letter may name a recipient that has left the proposal, so that has no foreign key.
    db.step(
      "create_letter",
      """
        create table letter (
          proposal_id bigint not null references proposal on delete cascade,
          id text not null,
          signer text not null,
          signer_name text not null,
          role text not null,
          recipient text,
          recipient_name text not null,
          amount_cents bigint not null check (amount_cents >= 0),
          is_void boolean not null,
          primary key (proposal_id, id))
        """,
    ),
  ]
}
