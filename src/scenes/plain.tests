// README.md's line of shirts, which have no collars:
//
//     sleeve -> hem --+
//                     +-> set sleeves
//     body -----------+
import ../flow
import ./hall { Operation, Person, add_trainee, with_line }

// The ids that its stages get, if it's the hall's first line.
pub const sleeve = 1
pub const body = 2
pub const hem = Operation { id: 3, parts: [sleeve] }
pub const set_sleeves = Operation { id: 4, parts: [sleeve, body] }

pub const operations: List<Operation> = [hem, set_sleeves]

pub fn line() -> Text {
  hall.describe_line(
    "shirts",
    ["sleeve", "body"],
    [
      flow.Operation { name: "hem", seconds: 60, takes: ["sleeve"] },
      flow.Operation { name: "set sleeves", seconds: 30, takes: ["hem", "body"] },
    ],
  )
}

// Only Ann can set sleeves, and she can leave hem only if Bo takes it over.
pub fn with_ann_needed_twice(scene: fn(Person, Person)) {
  with_line(line(), bundles: [10], () => {
    scene(add_trainee("ann", hem, operations), add_trainee("bo", none, [hem]))
  })
}
