// The sheet of filing instructions that goes in a parcel, as plain text.
import error
import server/db { Tx }
import server/http
import server/verbs { Verbs }
import ./access { User }
import ./catch_up { Step }
import ./orders { Order }
import ./shipments { Shipment }
import ./volumes

pub fn add_routes(edit router: http.Router<Text>) {
  router.query("GET /shipments/:id/sheet", show_sheet)
}

// ## How a firm reads an instruction

// The last word before any comma.
spec fn page_named(line: [u8]) -> [u8] { line.cut(',').0.parts(' ').last() else [] }

// The number after "release", or none if there's no page to put in.
spec fn edition_named(line: [u8]) -> Int? {
  details = try line.cut(',').1
  parsed_int((try details.strip_prefix(" enclosed from release ")).cut(' ').0)
}

spec fn reads_as(line: [u8], step: Step) -> Bool {
  page_named(line) == step.page.bytes
    and edition_named(line) == step.put_in
    and line.starts_with("Remove ") == (step.put_in is none)
}

proof fn number_reads_back(number: Int, rest: [u8]) {
  require rest.is_empty() or rest[0] == ' '
  claim parsed_int((signed_decimal(number) + rest).cut(' ').0) == number

  int_reads_back(number, 0)
}

// ## The sheet

// An instruction doesn't name the edition to take out. If an earlier parcel turns out to be lost,
// the binder has another one, or none, and the instruction still has to work.
fn instruction(step: Step) -> Text {
  claim reads_as(result.bytes, step)
  claim not result.bytes.has('\n')

  release = step.put_in else return "Remove   page {step.page}"
  verb = if step.take_out is none { "Add    " } else { "Replace" }
  note = if step.is_resent { " (sent again, no charge)" } else { "" }
  proof cut_join(
    verb.bytes + "  page " + step.page.bytes,
    ',',
    " enclosed from release " + signed_decimal(release) + note.bytes,
  )
  proof number_reads_back(release, note.bytes)
  "{verb}  page {step.page}, enclosed from release {release}{note}"
}

// A line break in a title could start a line that reads as an instruction.
fn on_one_line(title: Str) -> Text {
  claim not result.bytes.has('\n')

  var line = ""
  for letter in title.chars {
    line.push_char(if letter.is_unsafe_to_print() { ' ' } else { letter })
  }

  line
}

fn heading(title: Str, shipment: Shipment) -> Text {
  cents = shipment.handling_cents
  fee_line = if cents == 0 { "" } else { "\nHandling fee: {cents} cents." }
  """
    {on_one_line(title)}
    Filing instructions for order {shipment.order_id}, packet {shipment.number}
    Current through release {shipment.through_release}. Pages enclosed: {shipment.page_count}.{fee_line}

    File packets in the order of their numbers. If an earlier one is missing, tell us, and go on
    with this one. Throw away a packet that was reported lost, even if it turns up.
    Never file a packet after one with a higher number. Throw it away, and tell us that it's lost.
    Before you file a page, take out any page that has the same number.
    If a page to be removed isn't there, go on to the next instruction.

    """
}

fn sheet_for(top: Str, steps: [Step]) -> Text {
  // Below the top, there's a line for each step and no other. Each reads as that step.
  spec first = top.bytes.parts('\n').size
  claim result.starts_with(top) and result.ends_with("\n")
  claim result.bytes.parts('\n').size == first + steps.size + 1
  claim every at, step in steps { reads_as(result.bytes.parts('\n')[first + at], step) }

  var sheet = copy top
  for step in steps { sheet.add("\n{instruction(step)}") }
  sheet.add("\n")
  sheet
}

fn show_sheet(user: User, edit tx: Tx, id: Int) -> http.Response {
  contents = shipments.show_shipment(user, edit tx, id)
  order = error.found(tx.find<Order>(user.orders(), contents.shipment.order_id))
  title = volumes.find(edit tx, order.volume_id).title
  http.text(200, sheet_for(heading(title, contents.shipment), contents.steps))
}
