// Who is calling, and which rows they may reach. A statement takes each table from one of these
// functions, and the library adds the town's condition, so a handler can't forget it. Anyone may
// read the register, but a table of it can only be written through a Clerk.

import error
import keys
import sql { Row }
import server/auth
import server/db { Tx }
import server/http { SignedIn, Staff }
import server/owned
import server/row_ids { Id }
import server/tables
import server/verbs
import ./records { Address, ApartmentRow, Street, StreetName, TownRow }

// ## Callers

// In order of rank, since the library knows a role by its number.
pub type Role = clerk | office

// Whoever sent a request, and the hash of the token that they sent if they're a clerk.
pub type Bearer { id: Text, token_hash: [u8; 32]? = none }

data Account is Row { id: Int }

// The regional office's token is a setting. A clerk's is stored, as its hash.
pub fn sign_in(request: http.SignInRequest, office_token: keys.Key) -> auth.SignIn<Bearer> {
  proof = auth.verify_key("ADMIN_TOKEN", request.bearer(), office_token) catch e {
    return auth.key_unavailable(e)
  }

  if proof is not none {
    office = Bearer { id: "office" }
    return auth.by_proof_lookup_with_id(proof, _ => :found(office, Int(Role.office)), by => by.id)
  }

  auth.by_hash_with_id(
    request.bearer(),
    hash => {
      account = Clerks.whole().find_by_token<Account>("token_hash", hash) else return :unknown
      :found(Bearer { id: "{account.id}", token_hash: hash }, Int(Role.clerk))
    },
    by => by.id,
  )
}

// A clerk whose town is locked until the transaction ends. So a town's changes take turns, and what
// a handler has read is still true when it commits. `now` is when this change's turn came.
pub check Clerk { town: owned.TenantOf<Town>, pub readonly now: Moment }

data Post is Row { id: Int, town_id: Int, token_hash: [u8; 32]? }

// Fails if the clerk has been removed, or their token replaced, since sign_in.
fn post_of(edit tx: Tx, bearer: Bearer) -> Post {
  claim if succeeds { result.token_hash == bearer.token_hash }

  post = Clerks.whole().any_owner_lookup_in<Post>(edit tx, "id", bearer.id) else fail error.new(401)
  if post.token_hash != bearer.token_hash { fail error.new(401) }
  post
}

pub Clerk is verbs.Caller<Bearer> {
  checks = ["clerk"]

  fn admit(take by: SignedIn<Bearer>, _given: (), edit tx: Tx) -> Clerk {
    // The library has found this caller to be a clerk of the town, and has locked it.
    claim if succeeds {
      by.role == Int(Role.clerk) and tables.Admits.admit_in returned _
    }

    claim before tables.Admits.admit_in(_, member, _, lock) {
      member.id == by.owner().id and lock == true
    }

    // Their token is checked again once the town is locked.
    claim after tables.Admits.admit_in returned _ { post_of(bearer: by.id) called }

    if by.role != Int(Role.clerk) {
      fail error.forbidden("only a town's clerks change its streets")
    }

    town_id = "{post_of(edit tx, by.id).town_id}"
    (town, _) = Clerks.admit_in(edit tx, by.owner(), town_id, lock: true) catch e {
      fail if e.status == 404 { error.new(401) } else { e }  // They have just been removed.
    }

    // The office may have acted during the wait for the lock. From here on it waits its turn.
    _ = post_of(edit tx, by.id)
    Clerk { town, now: Clock.now() }
  }
}

pub spec fn Clerk.serves(self, town_id: Int) -> Bool { @town.id.bytes == signed_decimal(town_id) }

// Only for a clear refusal. The tables below leave out other towns' rows in any case.
pub fn Clerk.check_town(self, town_id: Int) {
  claim succeeds == @serves(town_id)

  if "{town_id}" != @town.id { fail error.forbidden("that's in another town", "other_town") }
}

// ## Towns

pub type Town {}
pub Town is auth.TenantKind { name = "town" }

pub type Towns {}

Towns is tables.OfTenant {
  Tenant = Town
  name = "town"
  tenant_column = "id"
}

pub Towns is row_ids.Table {
  Key = Int
  fn column() -> row_ids.Column { Towns.whole().ids_in("id") }
}

pub fn towns() -> sql.Rows<TownRow> { Towns.whole().any_owner_read<TownRow>("true") }

pub fn towns_for_office(office: Staff<Bearer>) -> sql.Writable<Towns, sql.Everyone> {
  Towns.whole().for_staff(office)
}

// ## Clerks

pub type Clerks {}

Clerks is tables.OfTenant {
  Tenant = Town
  name = "clerk"
  tenant_column = "town_id"
}

Clerks is tables.Admits { member_column = "id" }

pub Clerks is row_ids.Table {
  Key = Int
  fn column() -> row_ids.Column { Clerks.whole().ids_in("id") }
}

pub fn clerks_for_office(office: Staff<Bearer>) -> sql.Writable<Clerks, sql.Everyone> {
  Clerks.whole().for_staff(office)
}

// ## Streets

pub type Streets {}

Streets is tables.OfTenant {
  Tenant = Town
  name = "street"
  tenant_column = "town_id"
}

pub Streets is row_ids.Table {
  Key = Int
  fn column() -> row_ids.Column { Streets.whole().ids_in("id") }
}

pub fn streets() -> sql.Rows<Street> { Streets.whole().any_owner_read<Street>("true") }
pub fn Clerk.streets(self) -> sql.Writable<Streets> { Streets.writable(@town) }

// Every name that a street has had, including its present one.
pub type StreetNames {}

StreetNames is tables.OfTenant {
  Tenant = Town
  name = "street_name"
  tenant_column = "town_id"
}

pub fn street_names() -> sql.Rows<StreetName> {
  StreetNames.whole().any_owner_read<StreetName>("true")
}

pub fn Clerk.street_names(self) -> sql.Writable<StreetNames> { StreetNames.writable(@town) }

// ## Entrances and their addresses

// An entrance is just its permanent id. Where it is and how it's numbered are in its addresses.
pub type Entrances {}

Entrances is tables.OfTenant {
  Tenant = Town
  name = "entrance"
  tenant_column = "town_id"
}

pub Entrances is row_ids.Table {
  Key = Int
  fn column() -> row_ids.Column { Entrances.whole().ids_in("id") }
}

pub fn Clerk.entrances(self) -> sql.Writable<Entrances> { Entrances.writable(@town) }

pub type Addresses {}

Addresses is tables.OfTenant {
  Tenant = Town
  name = "address"
  tenant_column = "town_id"
}

pub fn addresses() -> sql.Rows<Address> { Addresses.whole().any_owner_read<Address>("true") }
pub fn Clerk.addresses(self) -> sql.Writable<Addresses> { Addresses.writable(@town) }

// ## Apartments

pub type Apartments {}

Apartments is tables.OfTenant {
  Tenant = Town
  name = "apartment"
  tenant_column = "town_id"
  fixed = ["entrance_id"]
}

pub Apartments is row_ids.Table {
  Key = Int
  fn column() -> row_ids.Column { Apartments.whole().ids_in("id") }
}

pub fn apartments() -> sql.Rows<ApartmentRow> {
  Apartments.whole().any_owner_read<ApartmentRow>("true")
}

pub fn Clerk.apartments(self) -> sql.Writable<Apartments> { Apartments.writable(@town) }
