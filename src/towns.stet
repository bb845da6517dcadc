// The regional office keeps the list of towns.
import json { Json }
import sql { Row }
import server/db { Tx }
import server/http { Created, Staff }
import server/row
import server/row_ids { Id }
import server/verbs { Verbs }
import ./access { Towns }
import ./names { Name }

pub fn add_routes(edit router: http.Router<Text>) { router.change("POST /towns", add_town) }

data Town is Json, Row { id: Id<Towns>, name: Name }
Town is row_ids.Searchable { skip name }

data Named is Json { name: Name }

fn add_town(office: Staff<Text>, edit tx: Tx, new: Named) -> Created<Town> {
  Created(row.required(tx.execute_one<Town>("""
    insert into {access.towns_for_office(office)} (name_eu, name_es)
    values ({new.name.eu}, {new.name.es}) returning *
    """)))
}
