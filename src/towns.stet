// The regional office keeps the list of towns, and appoints their clerks.
import error
import json { Json }
import sql { Row }
import server/auth
import server/db { Page, Tx }
import server/http { Anyone, Created, Staff }
import server/owned
import server/row
import server/row_ids { Id }
import server/verbs { Verbs }
import ./access { Bearer, Clerks }
import ./names { Name, Wording }
import ./records { TownRow }

pub fn add_routes(edit router: http.Router<Bearer>) {
  router.read("GET /towns", list_towns)
  router.change("POST /towns", add_town)
  router.change("PUT /towns/:id", rename_town)
  router.query("GET /towns/:id/clerks", list_clerks)
  router.change("POST /towns/:id/clerks", add_clerk)
  router.change("DELETE /clerks/:id", remove_clerk)

  // A token is never stored, so a retry can't be sent the same one. It gets a new one.
  router.change("POST /clerks/:id/token", replace_token, key: :ignored)
}

// Reads a list's `after` and `limit` from the query string.
pub type Paging = owned.Wanted<200>

pub fn find(edit tx: Tx, id: Int) -> TownRow { error.found(tx.find<TownRow>(access.towns(), id)) }

fn list_towns(_: Anyone, paging: Paging) -> Page<TownRow> {
  db.page<TownRow>(access.towns(), "id", paging.page())
}

data Named is Json { name: Name }

fn add_town(office: Staff<Bearer>, edit tx: Tx, new: Named) -> Created<TownRow> {
  Created(row.required(tx.execute_one<TownRow>("""
    insert into {access.towns_for_office(office)} (name_eu, name_es)
    values ({new.name.eu}, {new.name.es}) returning *
    """)))
}

fn rename_town(office: Staff<Bearer>, edit tx: Tx, id: Int, new: Named) -> TownRow {
  error.found(tx.execute_one<TownRow>("""
    update {access.towns_for_office(office)} set name_eu = {new.name.eu}, name_es = {new.name.es}
    where id = {id} returning *
    """))
}

data ClerkRow is Json, Row { id: Id<Clerks>, town_id: Int, name: Text }

fn list_clerks(office: Staff<Bearer>, edit tx: Tx, id: Int, paging: Paging) -> Page<ClerkRow> {
  town = find(edit tx, id)
  clerks = access.clerks_for_office(office).where("town_id = {town.id}")
  tx.page<ClerkRow>(clerks, "id", paging.page())
}

data NewClerk is Json { name: Wording }

fn add_clerk(office: Staff<Bearer>, edit tx: Tx, id: Int, new: NewClerk) -> Created<ClerkRow> {
  town = find(edit tx, id)
  Created(row.required(tx.execute_one<ClerkRow>("""
    insert into {access.clerks_for_office(office)} (town_id, name) values ({town.id}, {new.name})
    returning *
    """)))
}

fn remove_clerk(office: Staff<Bearer>, edit tx: Tx, id: Int) {
  tx.must_change("delete from {access.clerks_for_office(office)} where id = {id}")
}

// The clerk's last token stops working.
fn replace_token(office: Staff<Bearer>, edit tx: Tx, id: Int) -> http.Response {
  token = auth.new_token()
  tx.must_change(
    "update {access.clerks_for_office(office)} set token_hash = {token.hash} where id = {id}"
  )
  http.json_with_token(201, "token", token)
}
