// Who is calling, and which rows they may reach. A statement takes each table from one of these
// functions, and the library adds the town's condition, so a handler can't forget it.

import json { Json }
import keys
import sql { Row }
import server/auth
import server/http { Staff }
import server/row_ids { Id }
import server/tables
import ./names { Name }

// ## Callers

// In order of rank, since the library knows a role by its number.
pub type Role = clerk | office

data Account is Row { id: Int }

// The regional office's token is a setting. A clerk's is stored, as its hash.
pub fn sign_in(request: http.SignInRequest, office_token: keys.Key) -> auth.SignIn<Text> {
  proof = auth.verify_key("ADMIN_TOKEN", request.bearer(), office_token) catch e {
    return auth.key_unavailable(e)
  }

  if proof is not none {
    return auth.by_proof_lookup(proof, _ => :found("office", Int(Role.office)))
  }

  auth.by_hash(request.bearer(), hash => {
    account = Clerks.whole().find_by_token<Account>("token_hash", hash) else return :unknown
    :found("{account.id}", Int(Role.clerk))
  })
}

// ## Towns

pub type Town {}
pub Town is auth.TenantKind { name = "town" }

pub type Towns {}

Towns is tables.OfTenant {
  Tenant = Town
  name = "town"
  tenant_column = "id"
}

pub Towns is row_ids.Table {
  Key = Int
  fn column() -> row_ids.Column { Towns.whole().ids_in("id") }
}

pub data TownRow is Json, Row { id: Id<Towns>, name: Name }
pub TownRow is row_ids.Searchable { skip name }

pub fn towns() -> sql.Rows<TownRow> { Towns.whole().any_owner_read<TownRow>("true") }

pub fn towns_for_office(office: Staff<Text>) -> sql.Writable<Towns, sql.Everyone> {
  Towns.whole().for_staff(office)
}

// ## Clerks

pub type Clerks {}

Clerks is tables.OfTenant {
  Tenant = Town
  name = "clerk"
  tenant_column = "town_id"
}

pub Clerks is row_ids.Table {
  Key = Int
  fn column() -> row_ids.Column { Clerks.whole().ids_in("id") }
}

pub fn clerks_for_office(office: Staff<Text>) -> sql.Writable<Clerks, sql.Everyone> {
  Clerks.whole().for_staff(office)
}
