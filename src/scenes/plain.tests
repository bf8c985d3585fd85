// README.md's line of shirts, which have no collars:
//
//     sleeve -> hem --+
//                     +-> set sleeves
//     body -----------+
import ../flow
import ./hall

// The ids that its stages get, if it's the hall's first line.
pub const sleeve = 1
pub const body = 2
pub const hem = 3
pub const set_sleeves = 4

pub fn line() -> Text {
  hall.describe_line(
    "shirts",
    ["sleeve", "body"],
    [
      flow.Operation { name: "hem", seconds: 60, takes: ["sleeve"] },
      flow.Operation { name: "set sleeves", seconds: 30, takes: ["hem", "body"] },
    ],
  )
}
