// Helpers for the tests that count what Postgres reads. Unlike a time, a count is the same on any
// machine. Those tests call a query themselves, so their files provide `Db`.
import server/db { Tx }
import server/row

// Postgres plans a statement from its last sample of each table, and may keep that plan as they
// grow. This says when it took that sample.
pub type Sampled = never_yet | when_tiny | before_the_order | after_everything

fn sample_tables() {
  db.transaction(tx => tx.execute("analyze page_change, shipped_step, checked_page"))
}

// How many pages an earlier order should have.
pub fn Sampled.earlier_page_count(self) -> Int {
  if self is :when_tiny { 20 } else { 500 }
}

// Adds the earlier orders, and then the one that's measured, which it returns. Postgres samples the
// tables between the two, after both, or not at all.
pub fn Sampled.set_up<T>(self, earlier: fn(), measured: fn() -> T) -> T {
  earlier()
  if self is :when_tiny | :before_the_order { sample_tables() }
  order = measured()
  if self is :after_everything { sample_tables() }
  order
}

pub data Counts {
  rows: Int,          // and index entries, in all of the tables
  index_blocks: Int,  // of checked_page. A scan that passes over entries shows only in these.
}

fn counts_so_far(edit tx: Tx) -> Counts {
  rows = row.required(tx.one<Int>("""
    select coalesce(sum(pg_stat_get_xact_tuples_returned(oid)), 0)::bigint from pg_class
    where relnamespace = 'public'::regnamespace
    """))

  index_blocks = row.required(tx.one<Int>("""
    select coalesce(sum(pg_stat_get_xact_blocks_fetched(indexrelid)), 0)::bigint from pg_index
    where indrelid = 'checked_page'::regclass
    """))

  Counts { rows, index_blocks }
}

// Returns what Postgres reads for `work`, which has a transaction of its own.
pub fn count(work: fn(edit Tx)) -> Counts {
  db.transaction(tx => {
    before = counts_so_far(edit tx)
    work(edit tx)
    after = counts_so_far(edit tx)
    Counts {
      rows: after.rows - before.rows,
      index_blocks: after.index_blocks - before.index_blocks,
    }
  })
}
