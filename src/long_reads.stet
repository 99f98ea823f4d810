// What a request needs if it reads many rows.
import error
import server/db { Tx }
import server/http

// A report isn't paged, since a record that changed between two pages could put a contribution in
// two lists, or in none. So the routes that decide on many get more time and memory than others.
pub const limits = http.Options { time_limit: 2m, cpu: 30s, memory: 2 << 30 }

// Postgres may reuse a plan that it made while a table was small, or for a project of average size.
// That can compare each row with each item of a long list. This has it plan each statement for its
// own values, until the transaction ends.
pub fn plan_afresh(edit tx: Tx) {
  _ = tx.one<Text>("select set_config('plan_cache_mode', 'force_custom_plan', true)")
}

// Reads the database as it is at one moment. A plain snapshot allows 3 s between statements, which
// may not be enough to read a million rows.
pub fn snapshot<R>(load: concurrent fn(edit Tx) -> R fails error.Error) -> R {
  var no_stream = ()
  db.long_snapshot(edit no_stream, (tx, _) => {
    plan_afresh(edit tx)
    load(edit tx)
  })
}
