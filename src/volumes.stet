// Editors add volumes and enter their releases. Anyone who's signed in can read them.
import error
import json { Json }
import sql { Row }
import server/db { Page, Tx }
import server/http { Created }
import server/owned
import server/row
import server/row_ids { Id }
import server/verbs { Verbs }
import ./access { Editor, User, Volumes }
import ./lists { Unfiltered }
import ./locks
import ./pages { Action, Change, Edit, FiledPage, Label, Mistake, PagePrice }

pub fn add_routes(edit router: http.Router<Text>) {
  router.change("POST /volumes", add_volume)
  router.query("GET /volumes", list_volumes)
  router.query("GET /volumes/:id/releases", list_releases)
  router.query("GET /volumes/:id/pages", list_pages)
  router.with(http.Options { max_body: 2_000_000 }, group => {
    group.change("POST /volumes/:id/releases", add_release)
  })
}

type Title = Text where not it.is_blank() and it.char_count() <= 200

data NewVolume is Json { title: Title }
pub data Volume is Json, Row { id: Id<Volumes>, title: Text, latest_release: Int }

// Fails with 404 if there's no such volume.
pub fn find(edit tx: Tx, id: Int) -> Volume { error.found(tx.find<Volume>(access.volumes(), id)) }

fn add_volume(editor: Editor, edit tx: Tx, new: NewVolume) -> Created<Volume> {
  Created(
    row.required(
      tx.execute_one<Volume>(
        "insert into {editor.volumes()} (title) values ({new.title}) returning *"
      )
    )
  )
}

fn list_volumes(
  _: User,
  edit tx: Tx,
  request: http.Request,
  paging: owned.Wanted<100>,
) -> Page<Volume> {
  tx.page<Volume>(access.volumes(), "id", lists.page(request, Unfiltered {}, paging))
}

// ## Releases

type Edits = List<Edit> where 1 <= it.size <= 10_000

// The editor gives the number, so that a release can't be entered twice or out of turn.
data NewRelease is Json { number: Int, cents_per_page: PagePrice, changes: Edits }
data Release is Json, Row { volume_id: Int, number: Int, cents_per_page: Int, entered_at: Moment }
data ChangeRow is Row { volume_id: Int, release: Int, page: Label, action: Action }

table explain(mistake: Mistake) -> error.Error {
  :listed_twice  => error.bad_request("is listed twice", code: "page_listed_twice")
  :already_there => error.conflict("is already in the volume", code: "page_already_there")
  :not_there     => error.conflict("isn't in the volume", code: "page_not_there")
}

fn add_release(editor: Editor, edit tx: Tx, id: Int, new: NewRelease) -> Created<Release> {
  locks.for_release(edit tx, id)
  latest = find(edit tx, id).latest_release
  next = latest + 1
  if new.number != next {
    fail error.conflict("the volume's next release is {next}", code: "release_out_of_turn")
  }

  labels = Set.of(new.changes.map(asked => copy asked.page)).keys()
  earlier = last_changes(edit tx, id, labels, through_release: latest)
  if pages.first_mistake(earlier, new.changes) is some((at, mistake)) {
    fail error.with_field(explain(mistake), "changes[{at}].page")
  }

  tx.must_change("update {editor.volumes()} set latest_release = {next} where id = {id}")
  release = row.required(tx.execute_one<Release>("""
    insert into {editor.releases()} (volume_id, number, cents_per_page)
    values ({id}, {next}, {new.cents_per_page}) returning *
    """))

  _ = tx.insert_all(
    editor.page_changes(),
    new.changes.map(asked => {
      ChangeRow { volume_id: id, release: next, page: asked.page, action: asked.action }
    }),
  )

  Created(release)
}

fn list_releases(
  _: User,
  edit tx: Tx,
  id: Int,
  request: http.Request,
  paging: owned.Wanted<100>,
) -> Page<Release> {
  _ = find(edit tx, id)
  tx.page<Release>(
    access.releases().where("volume_id = {id}"),
    "number",
    lists.page(request, Unfiltered {}, paging),
  )
}

// ## Pages

// Every page that the volume has ever had.
pub fn all_labels(edit tx: Tx, id: Int) -> List<Label> {
  tx.all<Label>("select distinct page from {access.page_changes()} where volume_id = {id}")
}

// The last change to each of these pages, up to and including `through_release`.
//
// `lateral` makes Postgres look each page up by the key. With `page = any(…)` it may compare every
// row with every label, which takes seconds for a large release. Releases are numbered from 1 with
// no gaps, so their prices are read once, into an array.
pub fn last_changes(
  edit tx: Tx,
  volume_id: Int,
  labels: [Label],
  through_release: Int,
) -> List<Change> {
  tx.all<Change>("""
    select change.page, change.release, change.action,
      (array(select cents_per_page from {access.releases()} priced
        where priced.volume_id = {volume_id} order by number))[change.release] as cents_per_page
    from unnest({labels}::text[]) wanted (page)
    cross join lateral (
      select * from {access.page_changes()} found
      where found.volume_id = {volume_id} and found.page = wanted.page
        and found.release <= {through_release}
      order by found.release desc limit 1) change
    """)
}

data CurrentPages is Json { latest_release: Int, pages: List<FiledPage> }

// What an up-to-date binder holds, in filing order.
fn list_pages(_: User, edit tx: Tx, id: Int) -> CurrentPages {
  volume = find(edit tx, id)
  labels = all_labels(edit tx, id)
  current =
    pages.pages_after(last_changes(edit tx, id, labels, through_release: volume.latest_release))
  CurrentPages {
    latest_release: volume.latest_release,
    pages: pages.in_filing_order(current, change => change.release),
  }
}
