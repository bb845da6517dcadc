// Looks in a scene's database, behind the server's back.
import error
import sql
import server/test_db

// Runs a query that has one column, which is never null.
pub fn saved_texts(query: Sql) -> List<Text> {
  test_db.rows(query).map(row => copy (row[0] else panic("a row is never null")))
}

// Every address that's saved, past or present and in any town.
pub fn saved_addresses() -> List<Text> {
  saved_texts("""
    select concat_ws('|', entrance_id, street_id, name_eu, name_es, side, distance_cm, number,
      suffix, (until is null)::text, coalesce(first_day::text, 'null'), coalesce(last_day::text, 'null'))
    from address order by entrance_id, id
    """)
}

// The same, with every street and entrance.
pub fn saved_register() -> List<Text> {
  saved_addresses() + saved_texts("""
    select street::text from street union all select entrance::text from entrance order by 1
    """)
}

// What the first town's clerk may not change.
pub fn rows_out_of_reach() -> List<List<Text?>> {
  test_db.rows("""
    select town::text from town union all select clerk::text from clerk
    union all select street::text from street where town_id <> 1 order by 1
    """)
}

pub fn is_refused_by(rule: Str, write: fn() fails error.Error) -> Bool {
  write() catch e { return "{e.detail()}".contains(rule) }
  false
}
