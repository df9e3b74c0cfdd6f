import time { Date }
import server/db { Tx }
import server/row

// The guild's day is Estonia's. The database is asked, so that all copies of the server agree.
pub fn today(edit tx: Tx) -> Date {
  row.required(tx.one<Date>("select (now() at time zone 'Europe/Tallinn')::date"))
}
