// What has happened to the pieces of one garment, and what may happen to them next. A garment is
// the pieces that have one number in one bundle, so those are the only ones that can be joined.
import json { Json }
import ./flow { Flow, path_ends_at_rack, path_goes_on }

// A garment has a mark for each stage. The database keeps the letters, so don't change them.
pub table Mark | letter: Ascii {
  done         | 'd'  // The part is in hand, or the operation is sewn.
  unsewn       | 'u'
  sent_back    | 's'  // The operation has to repair its work.
  missing      | 'm'
  recutting    | 'r'
}

pub Mark is Json

pub fn newly_cut(flow: Flow) -> List<Mark> {
  List.filled_by(flow.size(), stage => if flow.is_part(stage) { Mark.done } else { :unsewn })
}

// Every part is in hand, and every operation is sewn and free of faults.
pub spec fn is_wholly_done(marks: [Mark]) -> Bool {
  every mark in marks { mark == :done }
}

pub fn is_finished(marks: [Mark]) -> Bool {
  claim result == is_wholly_done(marks)

  marks.all(mark => mark == :done)
}

pub fn spell(marks: [Mark]) -> Text {
  claim result.size == marks.size and every stage, mark in marks { result[stage] == mark.letter }

  // The database calls a garment finished if it has no other letter.
  claim is_wholly_done(marks) == every letter in result.bytes { letter == 'd' }

  var letters = ""
  for mark in marks { letters.push(mark.letter) }
  letters
}

pub fn read_marks(letters: Str) -> List<Mark> {
  claim result.size == letters.size
    and every stage, mark in result { letters[stage] == mark.letter }

  letters.bytes.map(letter => {
    Mark.all.first_where(mark => mark.letter == letter)
      else panic("the database checks the letters")
  })
}

pub proof fn marks_read_back(marks: [Mark]) {
  claim if read_marks(spell(marks)) returns loaded { loaded == marks }
}

// ## Matching sets

// Everything that goes into `stage`, from the cut parts on, is in hand, sewn and free of faults.
pub spec fn is_complete_set(flow: Flow, marks: [Mark], stage: Int) -> Bool {
  every earlier in 0..marks.size {
    if earlier != stage and flow.passes(earlier, stage) { marks[earlier] == :done }
  }
}

// The stage's own work is done too, so it doesn't hold up the next one.
pub spec fn has_passed(flow: Flow, marks: [Mark], stage: Int) -> Bool {
  marks.get(stage) == :done and is_complete_set(flow, marks, stage)
}

pub proof fn complete_when_inputs_have_passed(flow: Flow, marks: [Mark], stage: Int) {
  require 0 <= stage <= marks.size == flow.next.size
  claim is_complete_set(flow, marks, stage) == every input in 0..stage {
    if flow.next[input] == stage { has_passed(flow, marks, input) }
  }

  prove every input in 0..stage {
    if flow.next[input] == stage and not has_passed(flow, marks, input) {
      not is_complete_set(flow, marks, stage)
    }
  } by {
    gap_reaches_next(flow, marks, input)
  }

  prove every from in 0..marks.size {
    if from != stage and flow.passes(from, stage) and marks[from] != :done {
      input = flow.last_before(from, stage)
      0 <= input < stage and flow.next[input] == stage and not has_passed(flow, marks, input)
    }
  }
}

// Returns whether each stage has a complete set. The last entry is for the rack, so it says whether
// the garment is finished.
pub fn complete_sets(flow: Flow, marks: [Mark]) -> List<Bool> {
  require marks.size == flow.size()
  claim result.size == flow.size() + 1
  claim every stage in 0..result.size { result[stage] == is_complete_set(flow, marks, stage) }
  claim result[flow.size()] == is_wholly_done(marks)

  // Every stage goes into the finished garment.
  prove every stage in 0..marks.size { flow.passes(stage, marks.size) } by {
    path_ends_at_rack(flow, stage)
  }

  var is_complete = List.filled(flow.size() + 1, true)
  for stage, mark in marks {
    // Each gap so far has been passed on by one step, and no stage is blamed without one. The
    // lemmas below turn single steps into whole paths.
    invariant gaps_are_passed_on(flow, marks, is_complete, stage)
    invariant every other in 0..is_complete.size {
      is_complete[other] or not is_complete_set(flow, marks, other)
    }

    if mark != :done or not is_complete[stage] {
      proof gap_reaches_next(flow, marks, stage)
      is_complete[flow.next[stage]] = false
    }
  }

  prove every from in 0..marks.size, to in 0..is_complete.size {
    if from != to and flow.passes(from, to) and marks[from] != :done { not is_complete[to] }
  } by {
    gap_reaches_all(flow, marks, is_complete, from, to)
  }

  is_complete
}

spec fn gaps_are_passed_on(flow: Flow, marks: [Mark], is_complete: [Bool], end: Int) -> Bool {
  require end <= marks.size == flow.next.size, is_complete.size == marks.size + 1

  every stage in 0..end {
    if marks[stage] != :done or not is_complete[stage] { not is_complete[flow.next[stage]] }
  }
}

proof fn gap_reaches_next(flow: Flow, marks: [Mark], stage: Int) {
  require 0 <= stage < marks.size == flow.next.size
  require marks[stage] != :done or not is_complete_set(flow, marks, stage)
  claim not is_complete_set(flow, marks, flow.next[stage])

  // Whatever goes into this stage goes into the next one too.
  prove every from in 0..marks.size {
    if flow.passes(from, stage) { flow.passes(from, flow.next[stage]) }
  } by {
    if flow.passes(from, stage) { path_goes_on(flow, from, stage) }
  }
}

proof fn gap_reaches_all(flow: Flow, marks: [Mark], is_complete: [Bool], from: Int, to: Int) {
  require 0 <= from < marks.size == flow.next.size,
    is_complete.size == marks.size + 1,
    0 <= to <= marks.size
  require gaps_are_passed_on(flow, marks, is_complete, marks.size)
  decreases marks.size - from
  claim if from != to
      and flow.passes(from, to)
      and (marks[from] != :done or not is_complete[from]) {
    not is_complete[to]
  }

  if flow.next[from] < to {
    gap_reaches_all(flow, marks, is_complete, flow.next[from], to)
  }
}

// ## Actions

pub type Action =
  | sew
  | repair
  | withdraw_sewing
  | withdraw_repair
  | send_back
  | report_missing
  | recut
  | arrive

pub table Action.is_for_parts(self) -> Bool {
  :sew or :repair or :send_back        => false
  :withdraw_sewing or :withdraw_repair => false
  :report_missing or :recut or :arrive => true
}

// Returns the mark that an action leaves, or none if it can't follow `mark`.
table mark_after(action: Action, mark: Mark) -> Mark? {
  :sew             | :unsewn                => :done
  :repair          | :sent_back             => :done
  :withdraw_sewing | :done                  => :unsewn
  :withdraw_repair | :done                  => :sent_back
  :send_back       | :done                  => :sent_back
  :report_missing  | :done                  => :missing
  :recut           | :done or :missing      => :recutting
  :arrive          | :missing or :recutting => :done
  _                | _                      => none
}

pub type Refusal = wrong_kind_of_stage | marked(Mark) | incomplete_set

pub fn refusal(flow: Flow, marks: [Mark], action: Action, stage: Size) -> Refusal? {
  require stage < marks.size == flow.size()

  // A scan takes just the complete sets that are waiting for its kind of work.
  spec can_work = stage >= flow.part_count and is_complete_set(flow, marks, stage)
  claim if action == :sew { (result is none) == (can_work and marks[stage] == :unsewn) }
  claim if action == :repair {
    (result is none) == (can_work and marks[stage] == :sent_back)
  }

  if action.is_for_parts() != flow.is_part(stage) { return :wrong_kind_of_stage }
  if mark_after(action, marks[stage]) is none { return :marked(marks[stage]) }
  if action is :sew | :repair and not complete_sets(flow, marks)[stage] { return :incomplete_set }
  none
}

// Fails with a Refusal, and then changes nothing.
pub fn apply(flow: Flow, edit marks: List<Mark>, action: Action, stage: Size) {
  require stage < marks.size == flow.size()
  claim marks.size == flow.size()
  claim if fails { marks == old marks }

  // Work is only ever done on a complete set.
  claim if succeeds and action is :sew | :repair { is_complete_set(flow, old marks, stage) }

  // A piece that's waiting to be sewn can be, and no other.
  claim if action == :sew and stage >= flow.part_count and is_complete_set(flow, old marks, stage) {
    succeeds == ((old marks)[stage] == :unsewn)
  }

  claim if succeeds { mark_after(action, (old marks)[stage]) == marks[stage] }

  // Whatever that table says, a piece that's reported faulty or out of hand doesn't count as done,
  // and all that can be done where one was sent back is to repair it.
  claim if succeeds {
    (marks[stage] == :done) == (action is :sew | :repair | :arrive)
  }

  claim if succeeds and (old marks)[stage] == :sent_back { action == :repair }

  // A part is never left with an operation's mark, or an operation with a part's.
  claim if succeeds and marks[stage] != :done {
    (marks[stage] is :missing | :recutting) == (stage < flow.part_count)
  }

  // Only a recut touches another stage, and it undoes just the operations that its part goes
  // through.
  claim every other in 0..marks.size {
    if succeeds and other != stage {
      is_undone = action == :recut and flow.passes(stage, other)
      marks[other] == if is_undone { :unsewn } else { (old marks)[other] }
    }
  }

  if refusal(flow, marks, action, stage) is some(reason) { fail reason }
  marks[stage] = mark_after(action, marks[stage]) else panic("the action wasn't refused")

  // The new piece has to go the whole way. What the old one was joined to is unpicked, and waits.
  if action == :recut {
    for later in stage + 1..marks.size {
      if flow.leads_to(stage, later) { marks[later] = :unsewn }
    }
  }
}

// ## Claims about two actions in a row
// These are only here for their claims, which can't call `apply` themselves.

pub fn repeat_is_refused(flow: Flow, take marks: List<Mark>, action: Action, stage: Size) -> Bool {
  require stage < marks.size == flow.size()
  claim result

  apply(flow, edit marks, action, stage) catch _ { return true }
  apply(flow, edit marks, action, stage) catch _ { return true }
  false
}

// Every count is worked out from the marks, so a repaired piece adds to none of them.
pub fn repair_restores_marks(flow: Flow, before: [Mark], operation: Size) -> Bool {
  require flow.part_count <= operation < before.size == flow.size()
  claim if before[operation] == :done and is_complete_set(flow, before, operation) { result }

  var marks = copy before
  apply(flow, edit marks, :send_back, operation) catch _ { return false }
  apply(flow, edit marks, :repair, operation) catch _ { return false }
  marks == before
}

// A scan's withdrawal isn't refused, and leaves every mark as the scan found it.
pub fn withdrawal_restores_marks(flow: Flow, before: [Mark], is_repair: Bool, stage: Size) -> Bool {
  require stage < before.size == flow.size()
  claim result

  (scan, withdrawal) = if is_repair {
    (Action.repair, Action.withdraw_repair)
  } else {
    (Action.sew, Action.withdraw_sewing)
  }

  var marks = copy before
  apply(flow, edit marks, scan, stage) catch _ { return true }
  apply(flow, edit marks, withdrawal, stage) catch _ { return false }
  marks == before
}
