import ./shirt { attach_collar, body, collar, hem, lot, run_collar, set_sleeves, shirt_flow }

test "an empty line has empty piles" {
  expect count(shirt_flow(), []) == Piles { by_stage: List.filled(7, Pile {}), finished: 0 }
}

test "one bundle's bodies and another's collars aren't ready to join" {
  piles = count(shirt_flow(), [lot(10, "ddddudu"), lot(12, "ddduduu")]).by_stage
  expect piles[attach_collar] == Pile {}
  expect piles[set_sleeves] == Pile { output: 10, unmatched: 10 }
  expect piles[run_collar] == Pile { output: 12, unmatched: 12, ready: 10 }
  expect piles[body] == Pile { output: 22, unmatched: 12 }
}

test "a piece under repair leaves the output of its operation and of later ones" {
  piles = count(shirt_flow(), [lot(9, "ddddddd"), lot(1, "dddsddd")])
  expect piles.finished == 9
  expect piles.by_stage[hem] == Pile { output: 9, sent_back: 1 }
  expect piles.by_stage[attach_collar] == Pile { output: 9 }

  // Its collar is sewn on, so that isn't waiting for a partner.
  expect piles.by_stage[run_collar] == Pile { output: 10 }
}

test "missing and recut pieces aren't waiting to be sewn" {
  piles = count(shirt_flow(), [lot(7, "ddduuuu"), lot(2, "ddmuuuu"), lot(1, "ddruuuu")]).by_stage
  expect piles[collar] == Pile { output: 7, missing: 2, recutting: 1 }
  expect piles[run_collar].ready == 7 and piles[hem].ready == 10
}

// ## Work that's left

fn left_at_operations(lots: [Lot]) -> List<Size> { copy pieces_left(shirt_flow(), lots)[hem..] }

test "pieces are left wherever they're unsewn or sent back, even if they haven't arrived" {
  expect left_at_operations([]) == [0, 0, 0, 0]
  expect left_at_operations([lot(10, "ddduuuu"), lot(2, "dddsdsd"), lot(5, "ddddddd")])
    == [12, 10, 12, 10]
}

test "a part that isn't in hand takes its piece off just the operations that it goes through" {
  expect pieces_left(shirt_flow(), [lot(1, "ddmuuuu")]) == [0, 0, 0, 1, 0, 1, 0]
  expect left_at_operations([lot(1, "drduuuu")]) == [1, 1, 0, 0]
  expect left_at_operations([lot(1, "mddsuds")]) == [0, 1, 0, 0]
}
