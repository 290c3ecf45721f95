// The kitchen says when its stock next comes.
import error
import json { Json }
import time { Date }
import server/db { Tx }
import server/http
import server/verbs { Verbs }
import ./access { Kitchen, Worker }
import ./calendar

pub fn add_routes(edit router: http.Router<Text>) {
  router.query("GET /restock", show_restock)
  router.change("PUT /restock", set_restock)
}

// Returns none if no day was given, or it has come.
pub fn next_day(edit tx: Tx) -> Date? {
  tx.one<Date>(
    "select day from {access.restock()} where day > {calendar.date_of(calendar.today())}"
  )
}

data NextRestock is Json { day: Date? }

fn show_restock(_: Worker, edit tx: Tx) -> NextRestock { NextRestock { day: next_day(edit tx) } }

data NewRestock is Json { day: Date }

fn set_restock(kitchen: Kitchen, edit tx: Tx, new: NewRestock) -> NextRestock {
  error.check(new.day.day_number() > calendar.today(), "the day has to be after today")
  tx.execute("""
    insert into {access.editable_restock(kitchen)} (day) values ({new.day})
    on conflict (id) do update set day = excluded.day
    """)
  NextRestock { day: new.day }
}
