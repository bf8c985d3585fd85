// A slow, plain model of the shirt line, which shares no code with the server. It follows each cut
// piece, and knows which operations it has been through.
import ./hall { attach_collar, body, collar, hem, run_collar, set_sleeves, sleeve }

pub const parts: List<Int> = [sleeve, body, collar]
pub const operations: List<Int> = [hem, run_collar, set_sleeves, attach_collar]

fn path_of(part: Int) -> List<Int> {
  if part == sleeve { return [hem, set_sleeves, attach_collar] }
  if part == body { [set_sleeves, attach_collar] } else { [run_collar, attach_collar] }
}

pub data Shirt {
  sewn: Set<Int> = Set(),      // operations
  faulty: Set<Int> = Set(),    // operations
  lost: Set<Int> = Set(),      // parts
  on_order: Set<Int> = Set(),  // parts
}

pub fn Shirt.has(self, part: Int) -> Bool { not @lost.has(part) and not @on_order.has(part) }

fn Shirt.is_good(self, operation: Int) -> Bool {
  @sewn.has(operation) and not @faulty.has(operation)
}

// Whether each part that goes through the operation has come all the way to it.
fn Shirt.has_reached(self, operation: Int) -> Bool {
  parts.all(part => {
    path = path_of(part)
    steps = path.find(operation) else return true
    @has(part) and path[..steps].all(earlier => @is_good(earlier))
  })
}

pub fn Shirt.is_ready(self, operation: Int) -> Bool {
  @has_reached(operation) and not @sewn.has(operation)
}

pub fn Shirt.is_output(self, operation: Int) -> Bool {
  @has_reached(operation) and @is_good(operation)
}

// Each of these returns whether it was allowed.

pub fn Shirt.sew(edit self, operation: Int) -> Bool {
  @is_ready(operation) and @sewn.add(operation)
}

pub fn Shirt.repair(edit self, operation: Int) -> Bool {
  @has_reached(operation) and @faulty.swap_remove(operation)
}

pub fn Shirt.send_back(edit self, operation: Int) -> Bool {
  @sewn.has(operation) and @faulty.add(operation)
}

pub fn Shirt.lose(edit self, part: Int) -> Bool { @has(part) and @lost.add(part) }

pub fn Shirt.recut(edit self, part: Int) -> Bool {
  if not @on_order.add(part) { return false }
  _ = @lost.swap_remove(part)
  @sewn.retain(operation => not path_of(part).has(operation))
  @faulty.retain(operation => not path_of(part).has(operation))
  true
}

pub fn Shirt.receive(edit self, part: Int) -> Bool {
  @lost.swap_remove(part) or @on_order.swap_remove(part)
}
