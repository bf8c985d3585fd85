// Supervisors enter each bundle as it's cut, and anyone can see where its pieces are.
import error
import json { Json }
import sql { Row }
import server/db { Page, Tx }
import server/http { Created }
import server/owned
import server/row
import server/row_ids { Id }
import server/verbs { Verbs }
import ./access { Bundles, Stages, Supervisor, Worker }
import ./garment { Mark, is_complete_set, is_wholly_done }
import ./lines { Line }
import ./no_body { NoBody }
import ./piles { Lot }
import ./ticket { Ticket }

pub fn add_routes(edit router: http.Router<Text>) {
  router.change("POST /lines/:line_id/bundles", cut_bundle)
  router.query("GET /lines/:line_id/bundles", list_bundles)
  router.query("GET /bundles/:id", show_bundle)
  router.change("DELETE /bundles/:id", delete_bundle)
}

// A line's piles and outlook are worked out from all of its unfinished garments in one request.
const max_unfinished = 20_000

pub type BundleSize = Int where 1 <= it <= 200

// Piece number n belongs to `garments[n - 1]`.
pub data Bundle { id: Id<Bundles>, line: Line, garments: List<List<Mark>> }

data Heading is Row { id: Id<Bundles>, line_id: Int }

fn load(edit tx: Tx, heading: Heading) -> Bundle {
  spellings = tx.all<Text>(
    "select marks from {access.garments()} where bundle_id = {heading.id} order by number"
  )
  line = lines.load(edit tx, heading.line_id)
  Bundle { id: heading.id, line, garments: spellings.map(letters => garment.read_marks(letters)) }
}

// Locks the bundle, so that changes to its pieces take turns.
pub fn load_to_change(edit tx: Tx, worker: Worker, id: Int) -> Bundle {
  heading = tx.find_for_update<Heading>(access.bundles_to_lock(worker), id)
    else fail error.not_found("there's no bundle {id}")
  load(edit tx, heading)
}

data StoredLot is Row { count: Size, marks: Text }

// Returns the line's unfinished garments, starting with the oldest bundle's.
pub fn load_lots(edit tx: Tx, line: Line) -> List<Lot> {
  stored = tx.all<StoredLot>("""
    select count(*), marks from {access.garments()} where line_id = {line.id} and not is_finished
    group by bundle_id, marks order by bundle_id, min(number)
    """)
  stored.map(lot => Lot { count: lot.count, marks: garment.read_marks(lot.marks) })
}

// Finished garments are all alike, so one lot does for those of every bundle.
pub fn load_finished(edit tx: Tx, line: Line) -> Lot {
  count = row.required(
    tx.one<Size>(
      "select count(*) from {access.garments()} where line_id = {line.id} and is_finished"
    )
  )
  Lot { count, marks: List.filled(line.flow.size(), Mark.done) }
}

// ## Routes

data NewBundle is Json { size: BundleSize }
data NewGarment is Row { bundle_id: Id<Bundles>, line_id: Int, number: Int, marks: Text }

fn cut_bundle(
  supervisor: Supervisor,
  edit tx: Tx,
  line_id: Int,
  new: NewBundle,
) -> Created<BundleView> {
  line = lines.load(edit tx, line_id)
  unfinished = row.required(
    tx.one<Int>(
      "select count(*) from {access.garments()} where line_id = {line_id} and not is_finished"
    )
  )
  if unfinished > max_unfinished - new.size {
    fail error.conflict("a line can have {max_unfinished} unfinished garments", code: "line_full")
  }

  id = row.required(tx.execute_one<Id<Bundles>>("""
    insert into {access.bundles_to_change(supervisor)} (line_id, size) values ({line_id}, {new.size})
    returning id
    """))

  marks = garment.newly_cut(line.flow)
  _ = tx.insert_all(
    access.garments_to_add(supervisor),
    List.filled_by(new.size, index => {
      NewGarment { bundle_id: id, line_id, number: index + 1, marks: garment.spell(marks) }
    }),
  )
  Created(Bundle { id, line, garments: List.filled(new.size, marks) }.view())
}

data Summary is Json, Row { id: Int, size: Int, cut_at: Moment, finished: Int }

fn list_bundles(_: Worker, edit tx: Tx, line_id: Int, paging: owned.Wanted<100>) -> Page<Summary> {
  _ = lines.load(edit tx, line_id)
  summaries: sql.Rows<Summary> = """
    select id, size, cut_at,
      (select count(*) from {access.garments()} where bundle_id = bundle.id and is_finished) as finished
    from {access.bundles()} where line_id = {line_id}
    """
  tx.page<Summary>(summaries, "id desc", paging.page())
}

fn show_bundle(_: Worker, edit tx: Tx, id: Int) -> BundleView {
  heading = error.found(tx.find<Heading>(access.bundles(), id))
  load(edit tx, heading).view()
}

// This is for a bundle that was entered by mistake.
fn delete_bundle(supervisor: Supervisor, edit tx: Tx, id: Int, _body: NoBody) {
  if tx.one<Int>("select id from {access.events()} where bundle_id = {id} limit 1") is not none {
    fail error.conflict("work on that bundle has begun", code: "bundle_in_use")
  }

  tx.must_change("delete from {access.bundles_to_change(supervisor)} where id = {id}")
}

// ## Replies
// Each list has the numbers of pieces.

data PartView is Json {
  id: Id<Stages>,
  name: Text,
  ticket: Ticket,
  missing: List<Int>,
  recutting: List<Int>,
}

data OperationView is Json {
  id: Id<Stages>,
  name: Text,
  ready: List<Int>,
  sent_back: List<Int>,
  done: List<Int>,
}

data BundleView is Json {
  id: Id<Bundles>,
  line_id: Int,
  size: Int,
  finished: List<Int>,
  parts: List<PartView> = [],
  operations: List<OperationView> = [],
}

// Returns the numbers of the pieces whose index in `garments` passes `test`.
pub fn Bundle.pieces_where(self, test: fn(Size) -> Bool) -> List<Int> {
  var pieces = List<Int>()
  for index in 0..@garments.size {
    if test(index) { pieces.push(index + 1) }
  }

  pieces
}

fn Bundle.marked(self, position: Size, mark: Mark) -> List<Int> {
  claim every piece in result { 1 <= piece <= @garments.size }
  claim every index, marks in @garments { result.has(index + 1) == (marks.get(position) == mark) }

  @pieces_where(index => @garments[index][position] == mark)
}

spec fn Bundle.lists_ready(self, shown: OperationView, position: Int) -> Bool {
  @line.stages.get(position) is some(stage)
    and stage.id == shown.id
    and every index, marks in @garments {
      shown.ready.has(index + 1)
        == (marks.get(position) == :unsewn and is_complete_set(@line.flow, marks, position))
    }
}

fn Bundle.view(self) -> BundleView {
  // A bundle calls the same garments finished as the piles and the database do.
  claim every piece in result.finished { 1 <= piece <= @garments.size }
  claim every index, marks in @garments {
    result.finished.count_of(index + 1) == Int(is_wholly_done(marks))
  }

  // Just the complete sets that are unsewn at an operation are ready there.
  claim result.operations.size == @line.flow.size() - @line.flow.part_count
  claim every at, operation in result.operations {
    @lists_ready(operation, @line.flow.part_count + at)
  }

  flow = @line.flow
  sets = @garments.map(marks => garment.complete_sets(flow, marks))
  finished = @pieces_where(index => sets[index][flow.size()])
  var view = BundleView { id: @id, line_id: @line.id.value, size: @garments.size, finished }
  for position, stage in @line.stages {
    invariant view.operations.size == max(position - flow.part_count, 0)

    if flow.is_part(position) {
      view.parts.push(PartView {
        id: stage.id,
        name: stage.name,
        ticket: Ticket { bundle_id: @id.value, part_id: stage.id.value },
        missing: @marked(position, :missing),
        recutting: @marked(position, :recutting),
      })
    } else {
      view.operations.push(OperationView {
        id: stage.id,
        name: stage.name,
        ready: @marked(position, :unsewn).filter(piece => sets[piece - 1][position]),
        sent_back: @marked(position, :sent_back),
        done: @marked(position, :done),
      })
    }
  }

  view
}
