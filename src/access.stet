// Who is calling, and which rows they may reach. A statement takes each table from one of these
// functions, so a handler can only write to a table by showing a caller who may.

import json { Json }
import keys
import sql { Row }
import server/auth
import server/http { SignedIn, Staff }
import server/row_ids { Id }
import server/tables
import server/verbs { HasRole }

// ## Callers

// In order of rank, since the library knows a role by its number. Each may do all that the earlier
// ones may.
pub type Role = reader | contributor | reviewer | admin
pub Role is Json
pub Role is Row

const contributor_rank = 1
expect contributor_rank == Int(Role.contributor)

pub type Reader = SignedIn<Text>
pub type Contributor = HasRole<Text, contributor_rank>
pub type Admin = Staff<Text>

pub fn is_reviewer(contributor: Contributor) -> Bool {
  contributor.caller.role >= Int(Role.reviewer)
}

pub fn account_id(caller: Reader) -> Int {
  caller.id.to_int() else panic("sign_in only gives out accounts' ids")
}

// The first migration adds this account.
pub const admin_id = 1

data TokenOwner is Row { id: Int, role: Role }

// The admin's token is a setting. Every other is stored, as its hash.
pub fn sign_in(request: http.SignInRequest, admin_token: keys.Key) -> auth.SignIn<Text> {
  proof = auth.verify_key("ADMIN_TOKEN", request.bearer(), admin_token) catch e {
    return auth.key_unavailable(e)
  }

  if proof is not none {
    return auth.by_proof_lookup(proof, _ => :found("{admin_id}", Int(Role.admin)))
  }

  auth.by_hash(request.bearer(), hash => {
    owner = Accounts.whole().find_by_token<TokenOwner>("token_hash", hash) else return :unknown
    :found("{owner.id}", Int(owner.role))
  })
}

// ## Tables

pub type Accounts {}
Accounts is tables.Shared { name = "account" }

pub Accounts is row_ids.Table {
  Key = Int
  fn column() -> row_ids.Column { Accounts.whole().ids_in("id") }
}

pub fn accounts(_: Admin) -> sql.Writable<Accounts, sql.Everyone> { Accounts.rows() }

pub type Senses {}
Senses is tables.Shared { name = "sense" }

pub Senses is row_ids.Table {
  Key = Int
  fn column() -> row_ids.Column { Senses.whole().ids_in("id") }
}

pub fn senses(_: Reader) -> sql.Rows<Senses> { Senses.rows().read_only() }
pub fn senses_to_write(_: Contributor) -> sql.Writable<Senses, sql.Everyone> { Senses.rows() }

pub type Links {}
Links is tables.Shared { name = "link" }

pub fn links(_: Reader) -> sql.Rows<Links> { Links.rows().read_only() }
pub fn links_to_write(_: Contributor) -> sql.Writable<Links, sql.Everyone> { Links.rows() }

pub type Imports {}
Imports is tables.Shared { name = "import" }

pub fn imports(_: Reader) -> sql.Rows<Imports> { Imports.rows().read_only() }
pub fn imports_to_write(_: Contributor) -> sql.Writable<Imports, sql.Everyone> { Imports.rows() }

pub type Corrections {}
Corrections is tables.Shared { name = "correction" }

pub fn corrections(_: Reader) -> sql.Rows<Corrections> { Corrections.rows().read_only() }

pub fn corrections_to_write(_: Contributor) -> sql.Writable<Corrections, sql.Everyone> {
  Corrections.rows()
}
