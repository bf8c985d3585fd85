// Counts the pieces at each stage of a line.
import ./flow { Flow }
import ./garment { Mark, is_complete_set, is_wholly_done }

// Some garments of one bundle that have the same marks, and so travel together.
pub data Lot { count: Size, marks: List<Mark> }

pub data Pile {
  output: Int = 0,     // have passed this stage, with no fault open here or earlier
  unmatched: Int = 0,  // the part of `output` that lies at the next join, short of a partner
  ready: Int = 0,      // complete sets that wait to be sewn here
  sent_back: Int = 0,
  missing: Int = 0,
  recutting: Int = 0,
}

pub data Piles { by_stage: List<Pile>, finished: Int }

// The garments that have `mark` at a stage, and a complete set there.
spec fn sets_marked(flow: Flow, lots: [Lot], stage: Int, mark: Mark) -> Int {
  lots.sum(lot => {
    is_counted = lot.marks.get(stage) == mark and is_complete_set(flow, lot.marks, stage)
    if is_counted { lot.count } else { 0 }
  })
}

spec fn marked(lots: [Lot], stage: Int, mark: Mark) -> Int {
  lots.sum(lot => if lot.marks.get(stage) == mark { lot.count } else { 0 })
}

// The piece has passed `stage`, and can't be sewn at the next one for want of a partner.
spec fn is_unmatched(flow: Flow, marks: [Mark], stage: Int) -> Bool {
  next = flow.next.get(stage) else return false
  marks.get(stage) == :done
    and is_complete_set(flow, marks, stage)
    and marks.get(next) == :unsewn
    and not is_complete_set(flow, marks, next)
}

spec fn wholly_done(lots: [Lot]) -> Int {
  lots.sum(lot => if is_wholly_done(lot.marks) { lot.count } else { 0 })
}

// Some garment could be sewn or repaired at this stage now.
pub spec fn has_waiting_work(flow: Flow, lots: [Lot], stage: Int) -> Bool {
  stage >= flow.part_count and any lot in lots {
    lot.count > 0 and lot.marks.get(stage) != :done and is_complete_set(flow, lot.marks, stage)
  }
}

pub fn count(flow: Flow, lots: [Lot]) -> Piles {
  require every lot in lots { lot.marks.size == flow.size() }
  claim result.by_stage.size == flow.size()
  claim result.finished == wholly_done(lots)
  claim every stage, pile in result.by_stage {
    pile.ready == sets_marked(flow, lots, stage, :unsewn)
      and pile.output == sets_marked(flow, lots, stage, :done)
  }

  claim every stage, pile in result.by_stage {
    pile.sent_back == marked(lots, stage, :sent_back)
      and pile.missing == marked(lots, stage, :missing)
      and pile.recutting == marked(lots, stage, :recutting)
  }

  claim every stage, pile in result.by_stage {
    pile.unmatched
      == lots.sum(lot => if is_unmatched(flow, lot.marks, stage) { lot.count } else { 0 })
  }

  // Finished garments never outnumber their scarcest part.
  claim every part in 0..flow.part_count { result.finished <= marked(lots, part, :done) }

  // Nor do they outnumber what's shown as having passed any stage.
  claim every pile in result.by_stage { result.finished <= pile.output }

  // The outlook sees work wherever the piles show some ready, and otherwise only for an open fault.
  claim every stage, pile in result.by_stage {
    if has_waiting_work(flow, lots, stage) {
      pile.ready + pile.sent_back + pile.missing + pile.recutting > 0
    } else {
      stage < flow.part_count or pile.ready == 0
    }
  }

  // However often pieces were repaired, no stage puts out more than were cut.
  claim every pile in result.by_stage { pile.output + pile.ready <= lots.sum(lot => lot.count) }

  var piles = Piles { by_stage: List.filled(flow.size(), Pile {}), finished: 0 }
  for at, lot in lots {
    invariant piles.finished == wholly_done(lots[..at])

    add_lot(flow, edit piles.by_stage, lot)
    if garment.is_finished(lot.marks) { piles.finished += lot.count }
  }

  piles
}

fn add_lot(flow: Flow, edit by_stage: List<Pile>, lot: Lot) {
  require lot.marks.size == by_stage.size == flow.size()
  claim by_stage.size == flow.size()
  claim every stage, pile in by_stage {
    sets = if is_complete_set(flow, lot.marks, stage) { lot.count } else { 0 }
    pile.ready == (old by_stage)[stage].ready + (if lot.marks[stage] == :unsewn { sets } else { 0 })
      and pile.output
        == (old by_stage)[stage].output + (if lot.marks[stage] == :done { sets } else { 0 })
  }

  claim every stage, pile in by_stage {
    (was, mark) = ((old by_stage)[stage], lot.marks[stage])
    pile.sent_back == was.sent_back + (if mark == :sent_back { lot.count } else { 0 })
      and pile.missing == was.missing + (if mark == :missing { lot.count } else { 0 })
      and pile.recutting == was.recutting + (if mark == :recutting { lot.count } else { 0 })
      and pile.unmatched
        == was.unmatched + (if is_unmatched(flow, lot.marks, stage) { lot.count } else { 0 })
  }

  has_set = garment.complete_sets(flow, lot.marks)
  for stage, edit pile in by_stage {
    match lot.marks[stage] {
      :unsewn => if has_set[stage] { pile.ready += lot.count }
      :sent_back => pile.sent_back += lot.count
      :missing => pile.missing += lot.count
      :recutting => pile.recutting += lot.count
      :done => if has_set[stage] {
        pile.output += lot.count
        next = flow.next[stage]
        if lot.marks.get(next) == :unsewn and not has_set[next] { pile.unmatched += lot.count }
      }
    }
  }
}

// ## Work that's left

// Returns whether each stage could sew or repair a piece now.
pub fn waiting_work(flow: Flow, lots: [Lot]) -> List<Bool> {
  require every lot in lots { lot.count > 0 and lot.marks.size == flow.size() }
  claim result.size == flow.size()
  claim every stage, is_waiting in result { is_waiting == has_waiting_work(flow, lots, stage) }

  var has_work = List.filled(flow.size(), false)
  for lot in lots {
    has_set = garment.complete_sets(flow, lot.marks)
    for stage in flow.part_count..flow.size() {
      if lot.marks[stage] != :done and has_set[stage] { has_work[stage] = true }
    }
  }

  has_work
}

// Each part that goes through the stage is in hand.
spec fn has_its_parts(flow: Flow, marks: [Mark], stage: Int) -> Bool {
  every part in 0..flow.part_count {
    if flow.passes(part, stage) { marks.get(part) == :done }
  }
}

pub spec fn left_at(flow: Flow, lots: [Lot], stage: Int) -> Int {
  lots.sum(lot => {
    is_left = lot.marks.get(stage) != :done and has_its_parts(flow, lot.marks, stage)
    if is_left { lot.count } else { 0 }
  })
}

// Returns the pieces that each operation has yet to sew or repair, whether or not they've arrived.
// It leaves out those for which a part that goes through that operation isn't in hand.
pub fn pieces_left(flow: Flow, lots: [Lot]) -> List<Size> {
  require every lot in lots { lot.marks.size == flow.size() }
  claim result.size == flow.size()
  claim every stage in flow.part_count..flow.size() { result[stage] == left_at(flow, lots, stage) }
  claim every part in 0..flow.part_count { result[part] == 0 }

  // Work that's waiting is never overlooked.
  claim every stage, pieces in result {
    if has_waiting_work(flow, lots, stage) { pieces > 0 }
  }

  var left = List.filled<Size>(flow.size(), 0)
  for lot in lots {
    has_parts = parts_in_hand(flow, lot.marks)
    for stage in flow.part_count..flow.size() {
      if lot.marks[stage] != :done and has_parts[stage] { left[stage] += lot.count }
    }
  }

  left
}

// An operation has its parts just if it would have a complete set once all the sewing was done.
fn parts_in_hand(flow: Flow, marks: [Mark]) -> List<Bool> {
  require marks.size == flow.size()
  claim result.size == flow.size() + 1
  claim every stage in flow.part_count..flow.size() {
    result[stage] == has_its_parts(flow, marks, stage)
  }

  sewn = List.filled_by(marks.size, stage => if flow.is_part(stage) { marks[stage] } else { :done })
  garment.complete_sets(flow, sewn)
}
