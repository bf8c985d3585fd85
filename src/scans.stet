// Trainees scan a bundle's tickets when they finish an operation on it.
import error
import json { Json }
import server/db { Tx }
import server/http { Created }
import server/verbs { Verbs }
import ./access { Worker }
import ./bundles { Bundle }
import ./events { Event, Pieces }
import ./garment { Action }
import ./lines { Line }
import ./ticket { Ticket }

pub fn add_routes(edit router: http.Router<Text>) {
  // Only its key tells a repeat from a new scan, which would finish whatever has come since.
  router.change("POST /scans", scan, key: :required)
}

type Tickets = List<Ticket> where 1 <= it.size <= 50

// With no `pieces`, a scan finishes all that are ready. It only finishes repairs if it says so and
// names them, or it could pass a faulty piece that its trainee never saw.
pub data Scan is Json {
  operation_id: Int,
  tickets: Tickets,
  pieces: Pieces? = none,
  repair: Bool = false,
}

fn scan(worker: Worker, edit tx: Tx, sent: Scan) -> Created<Event> {
  if sent.repair and sent.pieces is none {
    fail error.with_field(error.bad_request("a repair has to name them"), "pieces")
  }

  bundle_id = ticket.common_bundle(sent.tickets)
    else fail error.conflict("those parts were cut for different bundles", code: "mixed_bundles")
  bundle = bundles.load_to_change(edit tx, worker, bundle_id)
  position = bundle.line.find_operation(sent.operation_id)
  check_tickets(bundle.line, position, sent.tickets)

  action: Action = if sent.repair { :repair } else { :sew }
  pieces = sent.pieces else ready_pieces(bundle, position)
  if pieces.is_empty() {
    fail error.conflict("none of that bundle is waiting there", code: "nothing_waiting")
  }

  Created(events.record(edit tx, worker, bundle, position, action, pieces))
}

// The ticket is for one of the line's parts, and `stage` is on that part's path.
spec fn comes_through(line: Line, shown: Ticket, stage: Int) -> Bool {
  line.position_of_part(shown.part_id) is some(part) and line.flow.passes(part, stage)
}

spec fn has_ticket_for_each_input(line: Line, operation: Int, tickets: [Ticket]) -> Bool {
  every input, to in line.flow.next {
    if to == operation {
      any shown in tickets { comes_through(line, shown, input) }
    }
  }
}

// A join needs a ticket from each of its inputs, so that no part goes into it unchecked. Once parts
// have been joined, any one of their tickets will do.
fn check_tickets(line: Line, operation: Size, tickets: [Ticket]) {
  claim succeeds
    == (has_ticket_for_each_input(line, operation, tickets)
      and every shown in tickets { comes_through(line, shown, operation) })

  parts = tickets.map(shown => line.find_part(shown.part_id))
  if not parts.all(part => line.flow.leads_to(part, operation)) {
    fail error.conflict("a ticket's part doesn't go through that operation", code: "wrong_part")
  }

  for input in line.flow.inputs(operation) {
    if not parts.any(part => line.flow.leads_to(part, input)) {
      fail error.conflict("scan a ticket for each part that's joined", code: "ticket_needed")
    }
  }
}

fn ready_pieces(bundle: Bundle, operation: Size) -> List<Int> {
  bundle.pieces_where(index => {
    garment.refusal(bundle.line.flow, bundle.garments[index], :sew, operation) is none
  })
}
