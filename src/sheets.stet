// The sheet of filing instructions that goes in a parcel, as plain text.
import error
import server/db { Tx }
import server/http
import server/verbs { Verbs }
import ./access { User }
import ./catch_up { Step }
import ./orders { Order }
import ./shipments
import ./volumes

pub fn add_routes(edit router: http.Router<Text>) {
  router.query("GET /shipments/:id/sheet", show_sheet)
}

// An instruction doesn't name the edition to take out. If an earlier parcel turns out to be lost,
// the binder has another one, or none, and the instruction still has to work.
fn instruction(step: Step) -> Text {
  release = step.put_in else return "Remove   page {step.page}"
  verb = if step.take_out is none { "Add    " } else { "Replace" }
  note = if step.is_resent { " (sent again, no charge)" } else { "" }
  "{verb}  page {step.page}, enclosed from release {release}{note}"
}

// A line break in a title could start a line that reads as an instruction.
fn on_one_line(title: Str) -> Text {
  var line = ""
  for letter in title.chars {
    line.push_char(if letter.is_unsafe_to_print() { ' ' } else { letter })
  }

  line
}

fn show_sheet(user: User, edit tx: Tx, id: Int) -> http.Response {
  contents = shipments.show_shipment(user, edit tx, id)
  shipment = contents.shipment
  order = error.found(tx.find<Order>(user.orders(), shipment.order_id))
  sheet = """
    {on_one_line(volumes.find(edit tx, order.volume_id).title)}
    Filing instructions for order {order.id}, packet {shipment.number}
    Current through release {shipment.through_release}. Pages enclosed: {shipment.page_count}.

    File packets in the order of their numbers. If an earlier one is missing, tell us, and go on
    with this one. Throw away a packet that was reported lost, even if it turns up.
    Before you file a page, take out any page that has the same number.

    {contents.steps.map(step => instruction(step)).join("\n")}

    """

  http.text(200, sheet)
}
