// A random shift in a hall with two lines. Each step is taken on both the server and the model,
// and then their answers are compared.
import json
import keys
import random
import server/scenarios { Reply }
import ../expected
import ../expected_outlook { Place, Trainee }
import ../expected_plan
import ../model { Bundle, Garment, Line, Stage }
import ./collared { attach_collar, body, collar, hem, run_collar, set_sleeves, sleeve }
import ./hall { Person, ScanBody, admin }
import ./views

with scenarios
with Keys, keys.KeyChecks = hall.test_keys()

test "the server agrees with a plain model, on the shirt line and a drawn one" (seed: u64) {
  set_time_limit(5m)
  hall.with_server(() => run(seed))
}

// Line n is `lines[n - 1]`.
data Shift {
  rng: random.Rng,
  inspector: Person,
  sewer: Person,  // a trainee who makes some of the scans, and whose account stays open
  lines: List<Line> = [],
  bundles: List<Bundle> = [],
  trainees: List<Trainee> = [],
  accepted: List<AcceptedScan> = [],
  history: List<Past> = [],
}

fn shirts() -> Line {
  Line {
    parts: [
      Stage { id: sleeve, name: "sleeve" },
      Stage { id: body, name: "body" },
      Stage { id: collar, name: "collar" },
    ],
    operations: [
      Stage { id: hem.id, name: "hem", seconds: 6, takes: [sleeve] },
      Stage { id: run_collar.id, name: "run collar", seconds: 2, takes: [collar] },
      Stage { id: set_sleeves.id, name: "set sleeves", seconds: 3, takes: [body, hem.id] },
      Stage {
        id: attach_collar.id,
        name: "attach collar",
        seconds: 4,
        takes: [run_collar.id, set_sleeves.id],
      },
    ],
  }
}

fn run(seed: u64) {
  (inspector, sewer) = (hall.add_person("ida", "inspector"), hall.add_person("hal"))
  var shift = Shift { rng: random.new(seed), inspector, sewer }
  shift.trainees.push(Trainee { id: sewer.id, name: "hal" })
  shift.add_line(shirts())
  drawn = model.draw_line(edit shift.rng, attach_collar.id + 1)
  shift.add_line(drawn)
  for name in ["gus", "flo", "ed", "di", "cy", "bo", "ann"] { shift.add_trainee(name) }
  for _ in 0..60 {
    index = shift.rng.below(shift.bundles.size)
    shift.take_step(index)
    if shift.rng.below(2) == 0 { shift.withdraw(index) }
    shift.repeat_scan()
    shift.supervise(shift.line_of(index))
    if shift.rng.below(15) == 0 { shift.replace_trainee(shift.line_of(index)) }
    shift.compare(shift.bundles[index].line_id)
    shift.move_trainees(shift.bundles[index].line_id)
  }
}

data NewOperation is json.Json { name: Text, seconds: Int, takes: List<Text> }

fn Shift.add_line(edit self, line: Line) {
  operations = line.operations.map(at => NewOperation {
    name: at.name,
    seconds: at.seconds,
    takes: at.takes.map(id => line.stage(id).name),
  })

  described = json.object()
    .text("name", "line {@lines.size}")
    .put("parts", line.parts.map(part => part.name))
    .put("operations", operations)
  line_id = admin().post("/lines", described.finish()).int_at("id")
  @lines.push(line)
  for size in [1 + @rng.below(4), 3] {
    @bundles.push(Bundle {
      id: hall.cut_bundle(size, line_id),
      line_id,
      garments: List.filled(size, Garment { line }),
    })
  }

  // One bundle starts out finished, so that there's work to find fault with.
  for at in line.operations { @scan(@bundles.size - 1, at) }
}

fn Shift.line_of(self, index: Size) -> Line { @lines[@bundles[index].line_id - 1] }

fn Shift.pick<T: Copy>(edit self, choices: [T]) -> T { choices[@rng.below(choices.size)] }

fn Shift.pick_worker(edit self) -> Person {
  if @rng.below(2) == 0 { @inspector } else { @sewer }
}

// ## Steps

type Step =
  | scan_from
  | scan_pieces
  | scan_repairs
  | scan_odd_tickets
  | send_back
  | lose
  | recut
  | receive

fn Shift.take_step(edit self, index: Size) {
  (line, bundle) = (@line_of(index), @bundles[index])
  (at, part) = (@pick(line.operations), @pick(line.parts).id)
  var pieces = bundle.pieces_where(_ => true)
  @rng.shuffle(edit pieces)
  pieces.truncate(@pick([1, 1, 1, 2, 3]))

  match @pick(Step.all) {
    // This scans each later operation too, to get far quickly.
    :scan_from => for later in line.operations {
      if later.id >= at.id { @scan(index, later) }
    }
    :scan_pieces => @scan(index, at, pieces, repair: @rng.below(4) == 0)
    :scan_repairs => {
      @scan(index, at, repair: true)
      @scan(index, at, repairable(bundle, at) else pieces, repair: true)
    }
    :scan_odd_tickets => for later in line.operations {
      if later.id >= at.id {
        repair = @rng.below(4) == 0
        named: List<Int>? = if repair { repairable(bundle, later) else pieces } else { none }
        @scan(index, later, named, repair, is_careless: true)
      }
    }
    :send_back => @agree(
      @inspector.send_back(bundle.id, hall.Operation { id: at.id }, pieces),
      index,
      pieces,
      garment => garment.send_back(at.id),
    )
    :lose => @agree(
      @inspector.report("missing", bundle.id, part, pieces),
      index,
      pieces,
      garment => garment.lose(part),
    )
    :recut => @agree(
      @inspector.report("recuts", bundle.id, part, pieces),
      index,
      pieces,
      garment => garment.recut(part),
    )

    // Every part is tried, or most garments would soon be stuck for want of one.
    :receive => for stage in line.parts {
      absent = bundle.pieces_where(garment => not garment.is_good(stage.id))
      arrived = if absent.is_empty() or @rng.below(4) == 0 { pieces } else { absent }
      @agree(
        @inspector.report("arrivals", bundle.id, stage.id, arrived),
        index,
        arrived,
        garment => garment.receive(stage.id),
      )
    }
  }
}

fn repairable(bundle: Bundle, at: Stage) -> List<Int>? {
  pieces = bundle.pieces_where(garment => garment.faulty.has(at.id) and garment.is_waiting(at.id))
  if pieces.is_empty() { none } else { pieces }
}

// Does the work on all of the model's `pieces` or on none, and expects that the server did too.
// Without `pieces`, it's done on all that allow it.
fn Shift.agree(
  edit self,
  reply: Reply,
  index: Size,
  pieces: List<Int>?,
  work: fn(edit Garment) -> Bool,
) {
  var garments = copy @bundles[index].garments, changed = List<Int>()
  for at, edit garment in garments {
    if (pieces?.has(at + 1) else true) and work(edit garment) { changed.push(at + 1) }
  }

  if changed.size < (pieces?.size else 1) {
    expect reply.status() == 409
    expect ["nothing_waiting", "not_ready", "wrong_state"].has(reply.text_at("code"))
  } else {
    expect reply.status() == 201 and reply.json_at("pieces") == json.encode(changed)
    @remember(reply, index, changed)
    @bundles[index].garments = garments
  }
}

// ## Scans

data Ticket { bundle: Int, part: Int }
data AcceptedScan { scanner: Person, sent: Text, answer: Text }

fn Shift.scan(
  edit self,
  index: Size,
  at: Stage,
  pieces: List<Int>? = none,
  repair: Bool = false,
  is_careless: Bool = false,
) {
  (line, bundle) = (@line_of(index), @bundles[index].id)
  var tickets = List<Ticket>()
  for input in at.takes {
    part = @pick(line.parts.filter(stage => line.path_from(stage.id).has(input))).id
    tickets.push(Ticket { bundle, part })
  }

  if is_careless { @muddle(edit tickets, line) }
  sent = ScanBody {
    operation_id: at.id,
    tickets: tickets.map(shown => "{shown.bundle}-{shown.part}"),
    pieces,
    repair,
  }

  reply = @send_scan(json.encode(sent))
  if repair and pieces is none {
    expect reply.status() == 400
  } else if ticket_mistake(line, at, tickets) is some(code) {
    expect reply.status() == 409 and reply.text_at("code") == code
  } else {
    @agree(reply, index, pieces, garment => if repair {
      garment.repair(at.id)
    } else {
      garment.sew(at.id)
    })
  }
}

// Some scanners send a key only when they're asked for one.
fn Shift.send_scan(edit self, sent: Str) -> Reply {
  scanner = @pick_worker()
  if @rng.below(4) == 0 {
    reply = @send_from(scanner, sent)
    if not reply.contains("key_required") { return reply }
  }

  @send_from(scanner.with_key(hall.new_key()), sent)
}

fn Shift.send_from(edit self, take scanner: Person, sent: Str) -> Reply {
  reply = scanner.client.post("/scans", sent)
  if reply.status() == 201 {
    @accepted.push(AcceptedScan { scanner, sent, answer: reply.body })
  }

  reply
}

// Any scan that was accepted may come again, whatever has happened since. The model isn't told.
fn Shift.repeat_scan(edit self) {
  first = @pick(@accepted)
  repeat = first.scanner.client.post("/scans", first.sent)
  expect repeat.status() == 201 and repeat.body == first.answer
}

// Leaves out, repeats, swaps or adds a ticket. Some of those still make a good scan.
fn Shift.muddle(edit self, edit tickets: List<Ticket>, line: Line) {
  @rng.shuffle(edit tickets)
  (first, last) = (tickets[0], tickets[tickets.size - 1])
  if tickets.size > 1 and @rng.below(3) > 0 { _ = tickets.pop() }
  match @rng.below(4) {
    0 => tickets.push(first)
    1 => tickets.push(Ticket { ..last, part: @pick(line.parts).id })
    2 => tickets.push(Ticket { ..last, bundle: @pick(@bundles).id })
    else => {}
  }

  @rng.shuffle(edit tickets)
}

fn ticket_mistake(line: Line, at: Stage, tickets: [Ticket]) -> Text? {
  if Set.of(tickets.map(shown => shown.bundle)).size > 1 { return "mixed_bundles" }
  var inputs = Set<Int>()
  for shown in tickets {
    path = line.path_from(shown.part)
    steps = path.find(at.id) else return "wrong_part"
    inputs.add(path[steps - 1])
  }

  if inputs == Set.of(at.takes) { none } else { "ticket_needed" }
}

// ## Withdrawals

// An event, and its bundle as it was just before.
data Past {
  id: Int,
  is_scan: Bool,
  account_id: Int,
  stage_id: Int,
  pieces: List<Int>,
  before: Bundle,
}

fn Shift.remember(edit self, reply: Reply, index: Size, pieces: [Int]) {
  @history.push(Past {
    id: reply.int_at("id"),
    is_scan: ["sew", "repair"].has(reply.text_at("action")),
    account_id: reply.int_at("account_id"),
    stage_id: reply.int_at("stage_id"),
    pieces,
    before: @bundles[index],
  })
}

// Tries one of the bundle's events, which is usually a recent scan. The model doesn't undo a scan,
// but goes back to its copies of those garments.
fn Shift.withdraw(edit self, index: Size) {
  events = @history.filter(event => event.before.id == @bundles[index].id)
  var choices = List.filled_by(events.size, at => at)
  if @rng.below(8) > 0 { choices.retain(at => events[at].is_scan) }
  if choices.is_empty() { return }
  at = @pick(choices.last_items(@pick([1, 1, 1, 3, choices.size])))
  (scan, caller) = (events[at], @pick_worker())
  reply = caller.withdraw(scan.id)
  expect hall.outcome(reply) == @answer_to(caller, scan, events[at + 1..], @bundles[index])
  if reply.status() != 201 { return }

  expect reply.text_at("action") == "withdraw" and reply.int_at("account_id") == caller.id
  expect reply.int_at("bundle_id") == scan.before.id and reply.int_at("stage_id") == scan.stage_id
  expect reply.json_at("pieces") == json.encode(scan.pieces)
  @remember(reply, index, scan.pieces)
  for piece in scan.pieces {
    @bundles[index].garments[piece - 1] = scan.before.garments[piece - 1]
  }
}

fn Shift.answer_to(self, caller: Person, scan: Past, later: [Past], now: Bundle) -> Text {
  is_trainee = caller.id == @sewer.id
  if not scan.is_scan { return "404" }
  if is_trainee and scan.account_id != caller.id { return "403" }
  if later.any(event => event.pieces.any(piece => scan.pieces.has(piece))) { return "409 too_late" }
  if is_trainee and scan.pieces.any(piece => now.garments[piece - 1].is_finished()) {
    return "403 finished"
  }

  "201"
}

// ## Trainees

fn Shift.add_trainee(edit self, name: Str) {
  person = hall.add_person(name)
  var trainee = Trainee { id: person.id, name }
  for at in @lines.flat_map(line => line.operations) {
    if @rng.below(3) == 0 { continue }
    expect hall.approve(person, hall.Operation { id: at.id }) == 204
    trainee.approvals.add(at.id)
  }

  @trainees.push(trainee)
}

// Changes one trainee's place or approvals.
fn Shift.supervise(edit self, line: Line) {
  (at, choice, index) = (@pick(line.operations).id, @rng.below(10), @rng.below(@trainees.size))
  edit trainee = @trainees[index]
  (place, approval) = ("/trainees/{trainee.id}/place", "/trainees/{trainee.id}/approvals/{at}")
  match choice {
    0 => {
      expect admin().put(approval, "").status() == 204
      trainee.approvals.add(at)
    }
    1 => {
      was_approved = trainee.approvals.swap_remove(at)
      expect admin().delete(approval).status() == if was_approved { 204 } else { 404 }
    }
    2 => {
      expect admin().delete(place).status() == 204
      trainee.place = :away
    }
    3 => {
      expect admin().put(place, `{}`).status() == 204
      trainee.place = :free
    }
    else => {
      expect admin().put(place, json.object().put("operation_id", at).finish()).status() == 204
      trainee.place = :at(at)
    }
  }
}

// Closes one trainee's account, wherever they are, and leaves a new trainee free in the hall.
fn Shift.replace_trainee(edit self, line: Line) {
  at = @pick(line.operations).id
  gone = @trainees.remove(1 + @rng.below(@trainees.size - 1))  // The first is the sewer.
  expect admin().delete("/accounts/{gone.id}").status() == 204
  for path in ["/trainees/{gone.id}/place", "/trainees/{gone.id}/approvals/{at}"] {
    for method in ["PUT", "DELETE"] {
      expect admin().call(method, path, if method == "PUT" { `{}` } else { "" }).status() == 404
    }
  }

  @add_trainee(gone.name)
  edit new = @trainees[@trainees.size - 1]
  expect admin().put("/trainees/{new.id}/place", `{}`).status() == 204
  new.place = :free

  @compare_places()
}

// ## Lists of moves

fn Shift.move_trainees(edit self, line_id: Int) {
  match @rng.below(6) {
    0 => @follow_plan(line_id)
    1 => @follow_outlook(line_id)
    else => _ = @try_moves(line_id, List.filled_by(1 + @rng.below(3), _ => @draw_move(line_id)))
  }
}

fn Shift.follow_plan(edit self, line_id: Int) {
  before = admin().get("/lines/{line_id}/plan")
  moves = views.moves_in(before)
  if moves.is_empty() { return }
  expect @try_moves(line_id, moves) == "204"

  after = admin().get("/lines/{line_id}/plan")
  expect after.json_at("moves") == "[]"
    and after.json_at("as_placed") == before.json_at("as_planned")
}

// Makes some or all of its moves.
fn Shift.follow_outlook(edit self, line_id: Int) {
  var moves = views.moves_in(admin().get("/lines/{line_id}/outlook"))
  if moves.is_empty() { return }
  @rng.shuffle(edit moves)
  moves.truncate(@pick([1, moves.size]))

  before = admin().get("/lines/{line_id}/plan")
  expect @try_moves(line_id, moves) == "204"

  after = admin().get("/lines/{line_id}/plan")
  expect after.int_at("as_placed.garments") >= before.int_at("as_placed.garments")
}

// Most moves are of someone on the line, from where they really are.
fn Shift.draw_move(edit self, line_id: Int) -> hall.Move {
  ids = @lines[line_id - 1].operations.map(at => at.id)
  here = @trainees.filter(who => who.place == :free or (who.place is :at(id) and ids.has(id)))
  who = if here.is_empty() or @rng.below(8) == 0 { @pick(@trainees) } else { @pick(here) }
  var move = hall.Move { trainee_id: who.id, from_id: none, to_id: @pick(ids) }
  if who.place is :at(id) { move.from_id = id }
  match @rng.below(30) {
    0 => move.trainee_id = @rng.below(12)
    1 => move.to_id = @rng.below(18)
    2 | 3 => move.from_id = ids.get(@rng.below(ids.size + 1))
    else => {}
  }

  move
}

fn Shift.try_moves(edit self, line_id: Int, moves: [hall.Move]) -> Text {
  (line, bundles) = (@lines[line_id - 1], @bundles.filter(bundle => bundle.line_id == line_id))
  answer = hall.make_moves(moves, line_id)
  expect answer == expected_plan.answer_to(moves, line, bundles, @trainees)
  if answer == "204" { @trainees = expected_plan.with_moves(@trainees, moves) }
  @compare_places()
  answer
}

// ## What the server shows

fn Shift.compare_places(self) {
  listed = json.parse(admin().get("/trainees").body)
  shown = listed.at("items").items().map(item => {
    unplaced: Place = if item.at("is_present").bool() { :free } else { :away }
    (item.at("id").int(), item.at("operation_id").opt_int().map(id => Place.at(id)) else unplaced)
  })

  expect shown == @trainees.map(trainee => (trainee.id, trainee.place))
}

fn Shift.compare(self, line_id: Int) {
  (line, bundles) = (@lines[line_id - 1], @bundles.filter(bundle => bundle.line_id == line_id))
  piles = admin().get("/lines/{line_id}/piles")
  expect piles.body == expected.piles(line, bundles)
  for part in 0..line.parts.size {
    expect piles.int_at("finished") <= piles.int_at("parts.{part}.in_hand")
  }

  expect admin().get("/lines/{line_id}/faults").json_at("items") == expected.faults(line, bundles)
  expect admin().get("/lines/{line_id}/outlook").body
    == expected_outlook.of(line, bundles, @trainees)
  expect admin().get("/lines/{line_id}/plan").body == expected_plan.of(line, bundles, @trainees)

  // This list goes by the database's own idea of what's finished.
  listed = admin().get("/lines/{line_id}/bundles")
  expect listed.int_at("items.size") == bundles.size
  for index, bundle in bundles.reversed() {
    expect listed.int_at("items.{index}.finished")
      == bundle.garments.count(garment => garment.is_finished())
    expect admin().get("/bundles/{bundle.id}").body == expected.pieces_of(line, bundle)
  }
}
