// Today, and the day that a request asks about.
import time { Date }
import server/db { Tx }
import server/http
import server/row
import ./fields { Day }

// The guild's day is Estonia's. The database is asked, so that all copies of the server agree.
pub fn today(edit tx: Tx) -> Date {
  row.required(tx.one<Date>("select (now() at time zone 'Europe/Tallinn')::date"))
}

// The query `?on=`, which defaults to today.
pub data When { on: Day? = none }
pub When is http.Query

pub fn When.day(self, edit tx: Tx) -> Date { @on else today(edit tx) }
