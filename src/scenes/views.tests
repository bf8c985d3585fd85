// Reads what the server shows about a scene's first line.
import json
import server/scenarios { Reply }
import ./hall { Move, Operation, admin }

// Returns one of an operation's counts in line 1's piles, such as "ready".
pub fn pile(at: Operation, count: Str) -> Int {
  shown = json.parse(admin().get("/lines/1/piles").body)
  operation = shown.at("operations").items().first_where(item => item.at("id").int() == at.id)
    else panic("line 1 has that operation")
  operation.at(count).int()
}

pub fn finished_in(bundle: Int) -> Text { admin().get("/bundles/{bundle}").json_at("finished") }

// The events of bundle 1.
pub fn history() -> Reply { admin().get("/bundles/1/events") }

// Returns the number at `field` of each item of a list, page by page.
pub fn pages_of(path: Str, field: Str) -> List<List<Int>> {
  var pages = List<List<Int>>(), query = ""
  loop {
    page = admin().get("{path}{query}")
    pages.push(List.filled_by(page.int_at("items.size"), at => page.int_at("items.{at}.{field}")))
    query = "?after={json.parse(page.body).at("next").opt_text() else return pages}"
  }
}

// Each trainee's operation, oldest account first.
pub fn places() -> List<Int?> {
  listed = json.parse(admin().get("/trainees").body)
  listed.at("items").items().map(trainee => trainee.at("operation_id").opt_int())
}

// ## The outlook and the plan

pub fn outlook() -> Reply { admin().get("/lines/1/outlook") }

pub fn plan() -> Reply { admin().get("/lines/1/plan") }

pub fn at_each_operation(shown: Reply, field: Str) -> List<Int> {
  List.filled_by(shown.int_at("operations.size"), at => shown.int_at("operations.{at}.{field}"))
}

// As in "0 in 0, 10 in 900", for the line as it's placed and then as it's planned.
pub fn finishes(shown: Reply) -> Text {
  ["as_placed", "as_planned"]
    .map(way => "{shown.int_at("{way}.garments")} in {shown.int_at("{way}.seconds")}")
    .join(", ")
}

// As in "ann to hem, bo to hem".
pub fn destinations(shown: Reply) -> Text {
  List
    .filled_by(shown.int_at("moves.size"), at => {
      "{shown.text_at("moves.{at}.trainee.name")} to {shown.text_at("moves.{at}.to.name")}"
    })
    .join(", ")
}

// As in "cy to hem as idle".
pub fn only_move(shown: Reply) -> Text {
  expect shown.int_at("moves.size") == 1
  "{destinations(shown)} as {shown.text_at("moves.0.reason")}"
}

// Returns the moves of a plan or an outlook.
pub fn moves_in(shown: Reply) -> List<Move> {
  reply = json.parse(shown.body)
  reply.at("moves").items().map(move => Move {
    trainee_id: move.at("trainee").at("id").int(),
    from_id: move.at("from").at("id").opt_int(),
    to_id: move.at("to").at("id").int(),
  })
}
