// A line of shirts with collars, for the scenes that need two joins:
//
//     sleeve -> hem --+
//                     +-> set sleeves --+
//     body -----------+                 +-> attach collar
//     collar -> run collar -------------+
import ../flow
import ./hall { Operation, Person }

// The ids that its stages get, if it's the hall's first line.
pub const sleeve = 1
pub const body = 2
pub const collar = 3
pub const hem = Operation { id: 4, parts: [sleeve] }
pub const run_collar = Operation { id: 5, parts: [collar] }
pub const set_sleeves = Operation { id: 6, parts: [sleeve, body] }
pub const attach_collar = Operation { id: 7, parts: [body, collar] }

pub const operations: List<Operation> = [hem, run_collar, set_sleeves, attach_collar]

pub fn line(name: Str = "shirts") -> Text {
  hall.describe_line(
    name,
    ["sleeve", "body", "collar"],
    [
      flow.Operation { name: "hem", seconds: 60, takes: ["sleeve"] },
      flow.Operation { name: "run collar", seconds: 20, takes: ["collar"] },
      flow.Operation { name: "set sleeves", seconds: 30, takes: ["body", "hem"] },
      flow.Operation { name: "attach collar", seconds: 40, takes: ["set sleeves", "run collar"] },
    ],
  )
}

pub fn finish_bundle(trainee: Person, bundle: Int) {
  for operation in operations { expect trainee.scan(bundle, operation).status() == 201 }
}
