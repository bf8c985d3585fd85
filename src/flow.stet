// The paths that a garment's parts take through a line, until they've all been joined.
import json { Json }
import unicode

// A *stage* is a cut part or a sewing operation. Stages are numbered from 0, with the parts first.
// `next[stage]` is the operation that takes a stage's pieces. For the last operation it's `size()`,
// which stands for the rack of finished garments.
pub type Flow { pub readonly part_count: Size, pub readonly next: List<Size> }
  claim 1 <= @part_count < @next.size
  claim every stage in 0..@next.size {
    stage < @next[stage] <= @next.size and @next[stage] >= @part_count
  }

// Returns none unless every stage leads to a later operation, or to the rack.
pub fn Flow.of(part_count: Size, take next: List<Size>) -> Flow? {
  if not (1 <= part_count < next.size) { return none }
  for stage, to in next {
    if not (stage < to <= next.size and to >= part_count) { return none }
  }

  Flow { part_count, next }
}

pub fn Flow.size(self) -> Size { @next.size }

pub fn Flow.is_part(self, stage: Size) -> Bool { stage < @part_count }

// Returns the stages whose pieces go straight to `operation`.
pub fn Flow.inputs(self, operation: Size) -> List<Size> {
  claim every input in result { input < @next.size and @next[input] == operation }
  claim every stage, to in @next { to != operation or result.has(stage) }

  var inputs = List<Size>()
  for stage, to in @next {
    if to == operation { inputs.push(stage) }
  }

  inputs
}

// Whether `to` is on the path from `from` to the rack, counting both ends.
pub spec fn Flow.passes(self, from: Int, to: Int) -> Bool {
  decreases max(@next.size - from, 0)
  claim if result { from <= to }

  from == to or (0 <= from < @next.size and @passes(@next[from], to))
}

// The input by which the path from `from` comes into `to`, if it does.
pub spec fn Flow.last_before(self, from: Int, to: Int) -> Int {
  decreases max(@next.size - from, 0)
  claim if from != to and @passes(from, to) {
    0 <= result < @next.size and @next[result] == to and @passes(from, result)
  }

  if 0 <= from < @next.size and @next[from] != to { @last_before(@next[from], to) } else { from }
}

pub proof fn path_goes_on(flow: Flow, from: Int, to: Int) {
  require 0 <= to < flow.next.size, flow.passes(from, to)
  decreases to - from
  claim flow.passes(from, flow.next[to])

  if from != to { path_goes_on(flow, flow.next[from], to) }
}

pub proof fn path_ends_at_rack(flow: Flow, from: Int) {
  require 0 <= from <= flow.next.size
  decreases flow.next.size - from
  claim flow.passes(from, flow.next.size)

  if from < flow.next.size { path_ends_at_rack(flow, flow.next[from]) }
}

pub fn Flow.leads_to(self, from: Size, to: Size) -> Bool {
  require to <= @size()
  claim result == @passes(from, to)

  var stage = from
  while stage < to { stage = @next[stage] }

  stage == to
}

// ## From a supervisor's description

pub type Name = Text where 1 <= it.char_count() <= 100 and not it.is_blank()

// The time that one trainee takes to sew one piece.
pub type Seconds = Int where 1 <= it <= 86_400

// Each name in `takes` is a part's or an earlier operation's. An operation with several is a join.
pub data Operation is Json { name: Name, seconds: Seconds, takes: List<Name> }

pub type Mistake =
  | no_operations
  | repeated_name(Text)
  | takes_nothing(Text)
  | unknown_input(Text)
  | taken_twice(Text)
  | never_taken(Text)

// Fails unless all of the parts come together in the last operation.
pub fn connect(parts: [Name], operations: [Operation]) -> Flow {
  if operations.is_empty() { fail Mistake.no_operations }

  var stages = Map<Text, Size>()
  var takers = List.filled<Size?>(parts.size + operations.size, none)
  for part in parts { add_stage(edit stages, part) }
  for operation in operations {
    if operation.takes.is_empty() { fail Mistake.takes_nothing(operation.name) }
    for name in operation.takes {
      input = stages.get(unicode.name_key(name)) else fail Mistake.unknown_input(name)
      if takers[input] is not none { fail Mistake.taken_twice(name) }
      takers[input] = stages.size
    }

    add_stage(edit stages, operation.name)
  }

  takers[takers.size - 1] = takers.size
  names = parts + operations.map(operation => operation.name)
  var next = List<Size>()
  for stage, taker in takers { next.push(taker else fail Mistake.never_taken(names[stage])) }
  Flow.of(parts.size, next) else panic("each stage is taken by a later operation")
}

fn add_stage(edit stages: Map<Text, Size>, name: Str) {
  key = unicode.name_key(name)
  if stages.has(key) { fail Mistake.repeated_name(name) }
  stages[key] = stages.size
}
