// A small line for the tests of the rules:
//
//     sleeve -> hem --+
//                     +-> set_sleeves --+
//     body -----------+                 +-> attach_collar
//     collar -> run_collar -------------+
import ./flow { Flow }
import ./garment
import ./piles

pub const sleeve = 0
pub const body = 1
pub const collar = 2
pub const hem = 3
pub const run_collar = 4
pub const set_sleeves = 5
pub const attach_collar = 6
pub const rack = 7

pub fn shirt_flow() -> Flow {
  next: List<Size> = [hem, set_sleeves, run_collar, set_sleeves, attach_collar, attach_collar, rack]
  Flow.of(3, next) else panic("the shirt's flow is valid")
}

// `letters` has a mark for each stage, in the order of the constants above.
pub fn lot(count: Size, letters: Str) -> piles.Lot {
  piles.Lot { count, marks: garment.read_marks(letters) }
}
