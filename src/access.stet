// Who is calling, and which rows they may reach. A statement takes each table from one of these
// functions, and the library adds the owner's condition, so a handler can't forget it.

import error
import keys
import sql { Row }
import server/auth
import server/db { Tx }
import server/http { SignedIn, Staff }
import server/row_ids
import server/tables
import server/verbs

// In order of rank, since the library knows a role by its number.
pub type Role = office | admin

// Whose token a request came with. The admin's has no hash, since it isn't stored.
pub type Bearer { pub readonly office_id: Int, token_hash: [u8; 32]? }
  // No stored token acts for the admin's office, and no other office acts without one.
  claim (@office_id == admin_id) == (@token_hash is none)

// The library calls its highest role "staff", which here would mean a proposal's researchers.
pub type Admin = Staff<Bearer>

// The first migration reserves this row of the offices for the admin.
const admin_id = 1

data TokenOwner is Row { id: Int }

// The admin's token is a setting. An office's is stored, as its hash.
pub fn sign_in(request: http.SignInRequest, admin_token: keys.Key) -> auth.SignIn<Bearer> {
  proof = auth.verify_key("ADMIN_TOKEN", request.bearer(), admin_token) catch e {
    return auth.key_unavailable(e)
  }

  if proof is not none {
    return auth.by_proof_lookup_with_id(
      proof,
      _ => :found(Bearer { office_id: admin_id, token_hash: none }, Int(Role.admin)),
      bearer => "{bearer.office_id}",
    )
  }

  auth.by_hash_with_id(
    request.bearer(),
    hash => {
      owner = Offices.whole().find_by_token<TokenOwner>("token_hash", hash) else return :unknown

      // An earlier build may have stored a token for the admin's office.
      if owner.id == admin_id { return :unknown }
      :found(Bearer { office_id: owner.id, token_hash: hash }, Int(Role.office))
    },
    bearer => "{bearer.office_id}",
  )
}

// A caller whose token was checked again in the request's own transaction, since a request may wait
// for some time after it's signed in.
pub check Office { owner: auth.Owner, bearer: Bearer }

pub Office is verbs.Caller<Bearer> {
  checks = ["current token"]

  fn admit(take by: SignedIn<Bearer>, _: (), edit tx: Tx) -> Office {
    office = Office { owner: by.owner(), bearer: by.id }
    check_token(edit tx, office)
    office
  }
}

// A kind of caller whose office can be told before its transaction begins.
pub trait SignsIn<C>: verbs.Caller<C> { bearer_of(by: Self.By) -> C }

pub Office is SignsIn<Bearer> {
  fn bearer_of(by: SignedIn<Bearer>) -> Bearer { by.id }
}

pub Staff<C: Copy + Owned> is SignsIn<C> {
  fn bearer_of(by: Staff<C>) -> C { by.id }
}

// Every write begins with this, and so takes turns with the replacement of the office's token. None
// is then saved after that, and a stream of them can't hold it off.
pub fn lock_office(edit tx: Tx, office: Office) {
  claim if succeeds { check_token(_, office) returned _ }
  claim before check_token(_, _) { Tx.find_for_update returned _ }

  _ = tx.find_for_update<TokenOwner>(Offices.writable(office.owner), office.bearer.office_id)
  check_token(edit tx, office)
}

fn check_token(edit tx: Tx, office: Office) {
  hash = office.bearer.token_hash else return
  _ = tx.one<Int>("select id from {Offices.readable(office.owner)} where token_hash = {hash}")
    else fail error.new(401, "That token has been replaced.")
}

pub type Offices {}

Offices is tables.OfMember {
  name = "office"
  member_column = "id"
}

// The admin's own row is left out, so that it can't be given a token.
pub fn offices(admin: Admin) -> sql.Writable<Offices, sql.Everyone> {
  Offices.whole().for_staff(admin).where("id <> {admin_id}")
}

pub type Proposals {}

Proposals is tables.OfMember {
  name = "proposal"
  member_column = "office_id"
  fixed = ["office_id"]
}

pub Proposals is row_ids.Table {
  Key = Int
  fn column() -> row_ids.Column { Proposals.whole().ids_in("id") }
}

pub type ProposalId = row_ids.Id<Proposals>

pub fn proposals(office: Office) -> sql.Writable<Proposals> { Proposals.writable(office.owner) }

pub type Institutions {}

Institutions is tables.OfParent {
  Parent = Proposals
  name = "institution"
  parent_column = "proposal_id"
  fixed = ["proposal_id"]
}

pub fn institutions(office: Office, id: ProposalId) -> sql.Writable<Institutions> {
  Institutions.under(Proposals.as_parents(office.owner)).writable().under_parent(id)
}

pub type People {}

People is tables.OfParent {
  Parent = Proposals
  name = "person"
  parent_column = "proposal_id"
  fixed = ["proposal_id"]
}

pub fn people(office: Office, id: ProposalId) -> sql.Writable<People> {
  People.under(Proposals.as_parents(office.owner)).writable().under_parent(id)
}

pub type Lines {}

Lines is tables.OfParent {
  Parent = Proposals
  name = "budget_line"
  parent_column = "proposal_id"
  fixed = ["proposal_id"]
}

pub fn lines(office: Office, id: ProposalId) -> sql.Writable<Lines> {
  Lines.under(Proposals.as_parents(office.owner)).writable().under_parent(id)
}

pub type Letters {}

Letters is tables.OfParent {
  Parent = Proposals
  name = "letter"
  parent_column = "proposal_id"
  fixed = ["proposal_id"]

  // A void letter outlives its recipient. A signer may be in either of two tables, so it's
  // `Dossier.new`, and not a foreign key, that drops the letter of one who has left.
  outlives = ["signer", "recipient"]
}

pub fn letters(office: Office, id: ProposalId) -> sql.Writable<Letters> {
  Letters.under(Proposals.as_parents(office.owner)).writable().under_parent(id)
}
