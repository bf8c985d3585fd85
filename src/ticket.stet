// Each part of a bundle travels with a ticket, such as "12-3" for part 3 of bundle 12.

pub data Ticket { bundle_id: Int, part_id: Int }

pub Ticket is Shown {
  fn text(self) -> Text { "{@bundle_id}-{@part_id}" }
}

pub Ticket is FromText {
  misfit = "must be a ticket, such as 12-3"

  fn read(text: Str) -> Ticket? {
    (bundle, part) = text.cut('-')
    Ticket { bundle_id: try read_id(bundle), part_id: try read_id(try part) }
  }
}

fn read_id(digits: Str) -> Int? { Int.of(try digits.to_u64()) }
