// Every change to a bundle's pieces goes through `record`, which also adds it to their history.
import error
import json { Json }
import sql { Row }
import server/db { Page, Tx }
import server/http
import server/owned
import server/row
import server/row_ids { Id }
import server/verbs { Verbs }
import ./access { Events, Role, Worker }
import ./bundles { Bundle }
import ./garment { Action, Refusal, is_wholly_done }

pub fn add_routes(edit router: http.Router<Text>) {
  router.query("GET /bundles/:id/events", list_events)
}

pub type Pieces = List<Int>
  where not it.is_empty() and Set.of(it).size == it.size, "must list one or more different pieces"

// What an event calls its action. Both kinds of withdrawal go by one name.
pub type Kind = sew | repair | send_back | report_missing | recut | arrive | withdraw
pub Kind is Json
pub Kind is Row

table kind_of(action: Action) -> Kind {
  :sew                                 => :sew
  :repair                              => :repair
  :withdraw_sewing or :withdraw_repair => :withdraw
  :send_back                           => :send_back
  :report_missing                      => :report_missing
  :recut                               => :recut
  :arrive                              => :arrive
}

pub data Event is Json, Row {
  id: Id<Events>,
  bundle_id: Int,
  stage_id: Int,
  action: Kind,
  pieces: List<Int>,
  account_id: Int,
  note: Text?,
  at: Moment,
}

// Takes the action on all of the pieces, or fails if any of them refuses it.
pub fn record(
  edit tx: Tx,
  worker: Worker,
  bundle: Bundle,
  position: Size,
  action: Action,
  pieces: [Int],
  note: Text? = none,
) -> Event {
  // Whatever a trainee does, finished garments stay finished. So they can't add to a line's
  // unfinished ones, which the piles and the outlook have to load.
  claim every piece in pieces {
    if succeeds and worker.role == Int(Role.trainee) {
      bundle.garments.get(piece - 1) is some(marks) and not is_wholly_done(marks)
    }
  }

  size = bundle.garments.size
  if not pieces.all(piece => 1 <= piece <= size) {
    fail error.with_field(error.bad_request("this bundle's are numbered 1 to {size}"), "pieces")
  }

  // Pieces that end up alike share a statement, since the database's rules add a cost to each one.
  var by_marks = Map<Text, List<Int>>()
  for piece in pieces {
    before = bundle.garments[piece - 1]
    var marks = copy before
    garment.apply(bundle.line.flow, edit marks, action, position) catch reason {
      fail explain(reason, piece)
    }

    if garment.is_finished(before) and not access.may_undo_finished(worker) {
      fail error.forbidden("garment {piece} is finished, so ask an inspector", code: "finished")
    }

    by_marks.get_or_insert(garment.spell(marks), []).push(piece)
  }

  for letters, numbers in by_marks {
    tx.must_change("""
      update {access.garments_to_mark(worker)} set marks = {letters}
      where bundle_id = {bundle.id} and number = any({numbers})
      """)
  }

  (stage_id, kind, account_id) = (bundle.line.stages[position].id, kind_of(action), worker.id)
  row.required(tx.execute_one<Event>("""
    insert into {access.events_to_add(worker)} (bundle_id, stage_id, action, pieces, account_id, note)
    values ({bundle.id}, {stage_id}, {kind}, {pieces.sorted()}::bigint[], {account_id}, {note})
    returning *
    """))
}

fn explain(reason: Refusal, piece: Int) -> error.Error {
  match reason {
    :wrong_kind_of_stage => panic("each route looks up the kind of stage that its action is for")
    :incomplete_set =>
      error.conflict("piece {piece} is waiting for earlier work", code: "not_ready")
    :marked(mark) => error.conflict("piece {piece} is marked {mark} there", code: "wrong_state")
  }
}

fn list_events(_: Worker, edit tx: Tx, id: Int, paging: owned.Wanted<100>) -> Page<Event> {
  _ = error.found(tx.one<Int>("select id from {access.bundles()} where id = {id}"))
  tx.page<Event>(access.events().where("bundle_id = {id}"), "id", paging.page())
}
