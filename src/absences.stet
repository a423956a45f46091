// Producers record the dates that actors are away. That's never refused for what's been planned.
import json { Json }
import sql { Row }
import time { Date }
import server/db { Page, Tx }
import server/http
import server/row_ids
import server/verbs { Verbs }
import ./access { Crew, Producer }
import ./episodes { Paging }
import ./spelling { Name }

pub fn add_routes(edit router: http.Router<Text>) {
  router.change("PUT /absences", replace_absence)
  router.read("GET /absences", list_absences)
}

type Dates = List<Date> where it.size <= 400

data Absence is Json, Row { actor: Name, dates: Dates }
Absence is row_ids.Searchable { skip actor }  // It's from the request.

fn replace_absence(producer: Producer, edit tx: Tx, new: Absence) -> Absence {
  dates = Set.of(new.dates).keys().sorted()
  tx.execute("""
    insert into {access.absences_to_record(producer)} (actor, dates)
    values ({new.actor}, {dates}::date[])
    on conflict (actor) do update set dates = excluded.dates
    """)
  Absence { actor: new.actor, dates }
}

fn list_absences(_: Crew, paging: Paging) -> Page<Absence> {
  db.page<Absence>(access.absences().where("cardinality(dates) > 0"), "actor", paging.page())
}
