// Supervisors set up sewing lines. A line makes one style of garment.
import error
import json { Json }
import sql { Row }
import server/db { Page, Tx }
import server/http { Created }
import server/owned
import server/row_ids { Id }
import server/verbs { Verbs }
import ./access { Lines, Stages, Supervisor, Worker }
import ./flow { Flow, Name, Seconds }

pub fn add_routes(edit router: http.Router<Text>) {
  // The largest line, with the longest names, is about half of this.
  router.with(http.Options { max_body: 1 << 20 }, group => group.change("POST /lines", add_line))
  router.read("GET /lines", list_lines)
  router.query("GET /lines/:id", show_line)
  router.change("PATCH /operations/:id", retime_operation)
}

// A part, or an operation if it has `seconds`. The API knows it by its id, and the rules by its
// position in the line.
pub data Stage is Row { id: Id<Stages>, name: Text, seconds: Seconds?, next_position: Size }

pub data Line { id: Id<Lines>, name: Text, flow: Flow, stages: List<Stage> }
  where stages.size == flow.size()

// This is true of any stored line, since the id is a primary key, but a proof can't see that.
pub spec fn ids_differ(line: Line) -> Bool {
  every a in 0..line.stages.size, b in 0..line.stages.size {
    a == b or line.stages[a].id.value != line.stages[b].id.value
  }
}

data Heading is Json, Row { id: Id<Lines>, name: Text }

// Fails with 404 if there's no such line.
pub fn load(edit tx: Tx, id: Int) -> Line {
  heading = error.found(tx.find<Heading>(access.lines(), id))
  stages = tx.all<Stage>("select * from {access.stages()} where line_id = {id} order by position")
  part_count = stages.count(stage => stage.seconds is none)
  paths = Flow.of(part_count, stages.map(stage => stage.next_position))
    else panic("a line's stages are connected before they're stored")
  Line { id: heading.id, name: heading.name, flow: paths, stages }
}

pub spec fn Line.position_of_part(self, id: Int) -> Int? {
  @stages.find_where(stage => stage.id.value == id and stage.seconds is none)
}

// These return the position of the stage that has this id, or fail with 404.
pub fn Line.find_part(self, id: Int) -> Size {
  claim if @position_of_part(id) is some(position) {
    succeeds and result == position
  } else {
    fails
  }

  @stages.find_where(stage => stage.id.value == id and stage.seconds is none)
    else fail error.not_found("the line has no part {id}")
}

pub fn Line.find_operation(self, id: Int) -> Size {
  @stages.find_where(stage => stage.id.value == id and stage.seconds is not none)
    else fail error.not_found("the line has no operation {id}")
}

// ## Routes

type Parts = List<Name> where 1 <= it.size <= 50
type Operations = List<flow.Operation> where it.size <= 150
data NewLine is Json { name: Name, parts: Parts, operations: Operations }
data NewStage is Row { line_id: Int, position: Int, name: Text, seconds: Int?, next_position: Int }

fn add_line(supervisor: Supervisor, edit tx: Tx, new: NewLine) -> Created<LineView> {
  paths = flow.connect(new.parts, new.operations) catch mistake { fail explain(mistake) }
  line_id = tx.execute_one<Int>("""
    insert into {access.lines_to_add(supervisor)} (name) values ({new.name})
    on conflict (name) do nothing returning id
    """)
    else fail error.conflict("another line has that name", code: "name_taken")

  var stages = List<NewStage>()
  for position, next_position in paths.next {
    operation = new.operations.get(position - new.parts.size)
    name = operation?.name else new.parts[position]
    stages.push(NewStage { line_id, position, name, seconds: operation?.seconds, next_position })
  }

  _ = tx.insert_all(access.stages_to_change(supervisor), stages)
  Created(load(edit tx, line_id).view())
}

fn explain(mistake: flow.Mistake) -> error.Error {
  match mistake {
    :no_operations => invalid("operations", "can't be empty")
    :repeated_name(name) => invalid(name, "is the name of two parts or operations")
    :takes_nothing(name) => invalid(name, "has to take a part or an earlier operation")
    :unknown_input(name) => invalid(name, "isn't a part or an earlier operation")
    :taken_twice(name) => invalid(name, "is taken twice")
    :never_taken(name) => invalid(name, "isn't taken by any operation")
  }
}

fn invalid(name: Str, take problem: error.Sentence) -> error.Error {
  error.with_field(error.bad_request(problem, code: "bad_line"), name)
}

fn list_lines(_: Worker, paging: owned.Wanted<100>) -> Page<Heading> {
  db.page<Heading>(access.lines(), "id", paging.page())
}

fn show_line(_: Worker, edit tx: Tx, id: Int) -> LineView { load(edit tx, id).view() }

data Timing is Json { seconds: Seconds }

fn retime_operation(supervisor: Supervisor, edit tx: Tx, id: Int, timing: Timing) {
  tx.must_change("""
    update {access.stages_to_change(supervisor)} set seconds = {timing.seconds}
    where id = {id} and seconds is not null
    """)
}

// ## Replies

pub data Label is Json, Row { id: Id<Stages>, name: Text }

pub fn Line.label(self, position: Size) -> Label {
  Label { id: @stages[position].id, name: @stages[position].name }
}

data OperationView is Json { id: Id<Stages>, name: Text, seconds: Seconds, takes: List<Label> }

data LineView is Json {
  id: Id<Lines>,
  name: Text,
  parts: List<Label>,
  operations: List<OperationView>,
}

fn Line.view(self) -> LineView {
  var view = LineView { id: @id, name: @name, parts: [], operations: [] }
  for position, stage in @stages {
    if stage.seconds is some(seconds) {
      takes = @flow.inputs(position).map(input => @label(input))
      view.operations.push(OperationView { id: stage.id, name: stage.name, seconds, takes })
    } else {
      view.parts.push(@label(position))
    }
  }

  view
}
