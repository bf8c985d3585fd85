test "a ticket reads back" (bundle_id: Size, part_id: Size) {
  ticket = Ticket { bundle_id, part_id }
  expect Ticket.read("{ticket}") == ticket
}

test "a misread ticket is refused" {
  expect Ticket.read(each("", "12", "12-", "-3", "12--3", "1-2-3", "a-3", "9223372036854775808-1"))
    is none
}
