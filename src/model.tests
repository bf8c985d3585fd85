// A slow, plain model of a line, which shares no code with the server. It follows each cut piece,
// and knows which operations it has been through.
import random

// A part has no `seconds`, and takes nothing.
pub data Stage { id: Int, name: Text, seconds: Int = 0, takes: List<Int> = [] }
pub data Line { parts: List<Stage> = [], operations: List<Stage> = [] }

// Returns a line of any shape, with up to four parts and six operations.
pub fn draw_line(edit rng: random.Rng, first_id: Int) -> Line {
  var line = Line {}
  first_operation = first_id + 1 + rng.below(4)
  for id in first_id..first_operation { line.parts.push(Stage { id, name: "part {id}" }) }

  var loose = line.parts.map(part => part.id)
  last = first_operation + rng.below(6)
  for id in first_operation..=last {
    rng.shuffle(edit loose)
    count = if id == last { loose.size } else { min([1, 1, 2, 3][rng.below(4)], loose.size) }
    takes = loose.split_off(loose.size - count).sorted()
    line.operations.push(Stage { id, name: "operation {id}", seconds: 1 + rng.below(4), takes })
    loose.push(id)
  }

  line
}

pub fn Line.stages(self) -> List<Stage> { @parts + @operations }

pub fn Line.stage(self, id: Int) -> Stage {
  @stages().first_where(stage => stage.id == id) else panic("the line has that stage")
}

// Returns the stage, and then each operation that its pieces go through.
pub fn Line.path_from(self, id: Int) -> List<Int> {
  var path: List<Int> = [id]
  for operation in @operations {
    if operation.takes.has(path[path.size - 1]) { path.push(operation.id) }
  }

  path
}

pub data Garment {
  line: Line,
  sewn: Set<Int> = Set(),      // operations
  faulty: Set<Int> = Set(),    // operations
  lost: Set<Int> = Set(),      // parts
  on_order: Set<Int> = Set(),  // parts
}

pub fn Garment.is_good(self, stage: Int) -> Bool {
  if @line.parts.any(part => part.id == stage) {
    not @lost.has(stage) and not @on_order.has(stage)
  } else {
    @sewn.has(stage) and not @faulty.has(stage)
  }
}

// Whether each part that goes through the stage has come all the way to it.
fn Garment.has_reached(self, stage: Int) -> Bool {
  @line.parts.all(part => {
    path = @line.path_from(part.id)
    steps = path.find(stage) else return true
    path[..steps].all(earlier => @is_good(earlier))
  })
}

pub fn Garment.is_ready(self, operation: Int) -> Bool {
  not @sewn.has(operation) and @has_reached(operation)
}

// Whether it could be sewn or repaired there now.
pub fn Garment.is_waiting(self, operation: Int) -> Bool {
  not @is_good(operation) and @has_reached(operation)
}

pub fn Garment.is_output(self, stage: Int) -> Bool { @is_good(stage) and @has_reached(stage) }

pub fn Garment.is_unmatched(self, input: Int, join: Int) -> Bool {
  @is_output(input) and not @sewn.has(join) and not @is_ready(join)
}

pub fn Garment.is_finished(self) -> Bool {
  @is_output(@line.operations[@line.operations.size - 1].id)
}

// Each of these returns whether it was allowed.

pub fn Garment.sew(edit self, operation: Int) -> Bool {
  @is_ready(operation) and @sewn.add(operation)
}

pub fn Garment.repair(edit self, operation: Int) -> Bool {
  @has_reached(operation) and @faulty.swap_remove(operation)
}

pub fn Garment.send_back(edit self, operation: Int) -> Bool {
  @sewn.has(operation) and @faulty.add(operation)
}

pub fn Garment.lose(edit self, part: Int) -> Bool { @is_good(part) and @lost.add(part) }

pub fn Garment.recut(edit self, part: Int) -> Bool {
  if not @on_order.add(part) { return false }
  _ = @lost.swap_remove(part)
  path = @line.path_from(part)
  @sewn.retain(operation => not path.has(operation))
  @faulty.retain(operation => not path.has(operation))
  true
}

pub fn Garment.receive(edit self, part: Int) -> Bool {
  @lost.swap_remove(part) or @on_order.swap_remove(part)
}

pub data Bundle { id: Int, line_id: Int, garments: List<Garment> }

pub fn Bundle.pieces_where(self, test: fn(Garment) -> Bool) -> List<Int> {
  List.filled_by(@garments.size, index => index + 1).filter(piece => test(@garments[piece - 1]))
}
