// A line of shirts with collars, for the scenes that need two joins:
//
//     sleeve -> hem --+
//                     +-> set sleeves --+
//     body -----------+                 +-> attach collar
//     collar -> run collar -------------+
import ../flow
import ./hall

// The ids that its stages get, if it's the hall's first line.
pub const sleeve = 1
pub const body = 2
pub const collar = 3
pub const hem = 4
pub const run_collar = 5
pub const set_sleeves = 6
pub const attach_collar = 7

pub fn line(name: Str = "shirts") -> Text {
  hall.describe_line(
    name,
    ["sleeve", "body", "collar"],
    [
      flow.Operation { name: "hem", seconds: 60, takes: ["sleeve"] },
      flow.Operation { name: "run collar", seconds: 20, takes: ["collar"] },
      flow.Operation { name: "set sleeves", seconds: 30, takes: ["body", "hem"] },
      flow.Operation { name: "attach collar", seconds: 40, takes: ["set sleeves", "run collar"] },
    ],
  )
}
