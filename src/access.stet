// Who is calling, and which rows they may reach. A statement takes each table from one of these
// functions, and the library adds the town's condition, so a handler can't forget it.

import keys
import sql
import server/auth
import server/http { Staff }
import server/row_ids
import server/tables

// ## Callers

// In order of rank, since the library knows a role by its number.
pub type Role = clerk | office

// The regional office's token is a setting.
pub fn sign_in(request: http.SignInRequest, office_token: keys.Key) -> auth.SignIn<Text> {
  proof = auth.verify_key("ADMIN_TOKEN", request.bearer(), office_token) catch e {
    return auth.key_unavailable(e)
  }

  auth.by_proof_lookup(proof, _ => :found("office", Int(Role.office)))
}

// ## Towns

pub type Town {}
pub Town is auth.TenantKind { name = "town" }

pub type Towns {}

Towns is tables.OfTenant {
  Tenant = Town
  name = "town"
  tenant_column = "id"
}

pub Towns is row_ids.Table {
  Key = Int
  fn column() -> row_ids.Column { Towns.whole().ids_in("id") }
}

pub fn towns_for_office(office: Staff<Text>) -> sql.Writable<Towns, sql.Everyone> {
  Towns.whole().for_staff(office)
}
