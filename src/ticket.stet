// Each part of a bundle travels with a ticket, such as "12-3" for part 3 of bundle 12.

pub data Ticket { bundle_id: Int, part_id: Int }

pub Ticket is Shown {
  fn text(self) -> Text { "{@bundle_id}-{@part_id}" }
}

pub Ticket is FromText {
  misfit = "must be a ticket, such as 12-3"

  fn read(text: Str) -> Ticket? {
    (bundle, part) = text.cut('-')
    Ticket { bundle_id: try read_id(bundle), part_id: try read_id(try part) }
  }
}

// Returns the bundle that the tickets are from, or none unless there's exactly one.
pub fn common_bundle(tickets: [Ticket]) -> Int? {
  claim if result is some(id) {
    every shown in tickets { shown.bundle_id == id }
  }

  claim if result is none {
    tickets.is_empty() or any shown in tickets { shown.bundle_id != tickets[0].bundle_id }
  }

  first = try tickets.first()
  if tickets.all(shown => shown.bundle_id == first.bundle_id) { first.bundle_id } else { none }
}

fn read_id(digits: Str) -> Int? { Int.of(try digits.to_u64()) }
