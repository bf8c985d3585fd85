// Adding accounts, handing out their tokens and closing them.
import json
import keys
import sql
import tasks
import server/scenarios { Reply, anonymous, wait }
import server/test_db
import ../access { Role }
import ../database
import ../main
import ./collared
import ./hall {
  Person, add_person, admin, approve, close, cut_bundle, outcome, place, with_line, with_server,
}
import ./plain
import ./views { history, outlook, pages_of, pile }

with scenarios
with Keys, keys.KeyChecks = hall.test_keys()

fn Person.ask_for_token(self, owner: Person, key: Str) -> Reply {
  @with_key(key).client.post("/accounts/{owner.id}/token", "")
}

// Returns the status that a request gets with the token in this reply.
fn lists_lines(handed_out: Reply) -> Int {
  hall.with_token("holder", handed_out.text_at("token")).get("/lines").status()
}

// ## Adding and listing

test "a new account's name follows the same rule as a line's" {
  with_server(() => {
    for (name, status) in [
      ("", 400),
      ("   ", 400),
      ("\t\n", 400),
      ("\u{3000}\u{200b}", 400),
      ("n".repeat(101), 400),
      (" a ", 201),
      ("縫".repeat(100), 201),
    ] {
      account = json.object().text("name", name).text("role", "trainee").finish()
      expect admin().post("/accounts", account).status() == status
      expect admin().post("/lines", collared.line(name)).status() == status
    }

    expect admin().get("/accounts").int_at("items.size") == 3
  })
}

test "accounts are listed in pages, oldest first" {
  many: List<Sql> = [
    "insert into account (name, role) select -n, 'trainee' from generate_series(2, 150) n",
  ]
  test_db.run(main.main, database.Migrations.steps, inserts: many, () => {
    expect admin().delete("/accounts/2").status() == 204
    pages = pages_of("/accounts", "id")
    expect pages.size > 1 and pages.join([]) == List.filled_by(150, index => index + 1)
  })
}

// ## Tokens

test "only supervisors hand out tokens, and a new token ends the last one" {
  with_server(() => {
    ida = add_person("ida", "inspector")
    path = "/accounts/{ida.id}/token"
    expect anonymous().post(path, "").status() == 401
    expect ida.client.post(path, "").status() == 403
    expect add_person("sue", "supervisor").client.post(path, "").status() == 201
    expect ida.client.post(path, "").status() == 401
    expect admin().post("/accounts/99/token", "").status() == 404
  })
}

test "whoever asks for whose token, each account is left with just its latest one" {
  with_server(() => {
    var people: List<Person> = [Person { id: 1, client: admin() }]
    for role in Role.all { people.push(add_person(role.name, role.name)) }
    for asker in 0..people.size {
      for owner in 0..people.size {
        last = copy people[owner].client
        reply = people[asker].client.post("/accounts/{people[owner].id}/token", "")
        if reply.status() == 201 {
          people[owner].client = hall.with_token("{asker} for {owner}", reply.text_at("token"))
          expect last.get("/lines").status() == 401
        }

        for person in people { expect person.client.get("/lines").status() == 200 }
      }
    }
  })
}

test "a repeated request for a token changes nothing" {
  with_server(() => {
    (ann, bo, sue) = (add_person("ann"), add_person("bo"), add_person("sue", "supervisor"))
    first = sue.ask_for_token(ann, "A")
    expect first.status() == 201
    expect outcome(sue.ask_for_token(ann, "A")) == "409 already_done" and lists_lines(first) == 200

    second = sue.ask_for_token(ann, "B")
    expect second.status() == 201 and lists_lines(first) == 401
    wait(24h - 1m)
    expect outcome(sue.ask_for_token(ann, "A")) == "409 already_done" and lists_lines(second) == 200
    expect outcome(sue.ask_for_token(bo, "A")) == "409 key_reused"
    expect bo.client.get("/lines").status() == 200

    (earlier, later) = (sue.ask_for_token(bo, ""), sue.ask_for_token(bo, ""))
    expect earlier.status() == 201 and later.status() == 201
    expect lists_lines(earlier) == 401 and lists_lines(later) == 200
  })
}

test "of copies of a request for a token that come at once, one gets a token, which works" {
  with_server(() => {
    (ann, sue) = (add_person("ann"), add_person("sue", "supervisor"))
    replies = tasks.map_index(4, _ => sue.ask_for_token(ann, "A"))
    expect replies.map(reply => outcome(reply)).sorted()
      == ["201", "409 already_done", "409 already_done", "409 already_done"]
    expect replies.all(reply => reply.status() == 409 or lists_lines(reply) == 200)
  })
}

test "the admin's token is a setting, so no request can replace it" {
  with_server(() => {
    refused = add_person("sue", "supervisor").client.post("/accounts/1/token", "")
    expect refused.status() == 409 and refused.text_at("code") == "admin_token"
    expect admin().get("/trainees").status() == 200
  })
}

// The token's hash is what an earlier build stored when it was asked for one.
test "a token that was once handed out for the admin no longer signs in" {
  handed_out: List<Sql> = ["update account set token_hash = sha256('a token') where id = 1"]
  hall.with_rows(handed_out, saved_before: :admin_has_no_stored_token, () => {
    expect hall.with_token("sue", "a token").get("/trainees").status() == 401
    expect admin().get("/trainees").status() == 200
  })
}

// ## Closing

test "closed trainees have left the hall, and their work still counts" {
  with_line(plain.line(), bundles: [10], () => {
    (ann, _, bo) = (add_person("ann"), add_person("ida", "inspector"), add_person("bo"))
    expect ann.scan(1, plain.hem, key: "D").status() == 201
    _ = cut_bundle(10)
    expect place(ann, plain.set_sleeves) == 204
      and place(bo, none) == 204
      and approve(bo, plain.hem) == 204
    before = outlook()
    expect before.int_at("stations.0.runs_out_in_seconds") == 300
    expect before.int_at("moves.0.trainee.id") == bo.id
      and before.int_at("moves.0.to.id") == plain.hem.id

    expect close(bo) == 204 and outlook().json_at("moves") == "[]"
    expect close(ann) == 204 and outlook().json_at("stations") == "[]"
    expect outlook().json_at("unattended")
      == `[{"id":3,"name":"hem"},{"id":4,"name":"set sleeves"}]`
    expect pile(plain.hem, "output") == 10
    expect history().int_at("items.0.account_id") == ann.id
    expect ann.scan(1, plain.hem, key: "D").status() == 401
      and ann.client.get("/lines").status() == 401

    expect close(ann) == 204
    token = admin().post("/accounts/{ann.id}/token", "")
    expect token.status() == 409 and token.text_at("code") == "account_closed"
    expect place(ann, plain.hem) == 404 and approve(ann, plain.hem) == 404
    expect admin().delete("/trainees/{ann.id}/place").status() == 404
    expect admin().delete("/trainees/{bo.id}/approvals/{plain.hem.id}").status() == 404
    expect admin().get("/trainees").json_at("items") == "[]"

    listed = admin().get("/accounts")
    expect listed.int_at("items.size") == 4
    for at, account in [
      `{"id":1,"name":"admin","role":"supervisor","is_closed":false}`,
      `{"id":2,"name":"ann","role":"trainee","is_closed":true}`,
      `{"id":3,"name":"ida","role":"inspector","is_closed":false}`,
      `{"id":4,"name":"bo","role":"trainee","is_closed":true}`,
    ] {
      expect listed.json_at("items.{at}") == account
    }
  })
}

test "a supervisor may close their own account, and not the admin's" {
  with_server(() => {
    sue = add_person("sue", "supervisor")
    tom_id = sue.client.post("/accounts", `{"name":"tom","role":"supervisor"}`).int_at("id")
    tom = hall.with_token("tom", sue.client.post("/accounts/{tom_id}/token", "").text_at("token"))
    listed = admin().get("/accounts")
    expect listed.text_at("items.1.name") == "sue" and listed.text_at("items.2.name") == "tom"
    for client in [sue.client, admin()] {
      refused = client.delete("/accounts/1")
      expect refused.status() == 409 and refused.text_at("code") == "admin_account"
    }

    expect admin().get("/trainees").status() == 200
    for status in [204, 401] {
      expect sue.with_key("k").client.delete("/accounts/{sue.id}").status() == status
    }

    expect sue.client.get("/lines").status() == 401 and tom.get("/trainees").status() == 200
    expect tom.delete("/accounts/99").status() == 404
  })
}

test "trainees and inspectors can't list accounts or close one, even their own" {
  with_server(() => {
    people = [add_person("ann"), add_person("ida", "inspector")]
    for asker in people {
      expect asker.client.get("/accounts").status() == 403
      for id in [1, 2, 3, 99] { expect asker.client.delete("/accounts/{id}").status() == 403 }
    }

    for person in people { expect person.client.get("/lines").status() == 200 }
  })
}

// A large body is read after its sender has signed in, and they choose how long that takes.
test "a request that's still arriving when its account is closed changes nothing" {
  with_server(() => {
    sue = add_person("sue", "supervisor")
    line = collared.line() + " ".repeat(each(0, 100_000))
    statuses = tasks.map_index(2, turn => {
      if turn == 0 {
        return sue.client.with_slow_body(20s).post("/lines", line).status()
      }

      wait(10s)
      close(sue)
    })

    expect statuses == [401, 204] and admin().get("/lines").json_at("items") == "[]"
  })
}

test "a scan that races with closing its account counts before that, or not at all" {
  set_time_limit(5m)
  with_line(plain.line(), bundles: [10], () => {
    ann = add_person("ann")
    [status, hemmed_by_then] = simulate(only: [], () => tasks.map_index(2, turn => {
      if turn == 0 { return ann.scan(1, plain.hem).status() }
      expect close(ann) == 204
      pile(plain.hem, "output")
    })) else panic("there are two tasks")

    expect (status, hemmed_by_then) is (201, 10) | (401, 0)
    expect pile(plain.hem, "output") == hemmed_by_then
  })
}

test "of two supervisors who close each other at once, one is left" {
  set_time_limit(5m)
  with_server(() => {
    people = [add_person("sue", "supervisor"), add_person("tom", "supervisor")]
    statuses = simulate(only: [], () => tasks.map_index(2, turn => {
      people[turn].client.delete("/accounts/{people[1 - turn].id}").status()
    }))

    expect statuses.sorted() == [204, 401]
    for turn, person in people {
      expect person.client.get("/lines").status() == if statuses[turn] == 204 { 200 } else { 401 }
    }
  })
}

test "a place or a token that races with closing a trainee doesn't bring them back" {
  set_time_limit(5m)
  with_line(plain.line(), bundles: [10], () => {
    ann = add_person("ann")
    _ = approve(ann, plain.hem)
    statuses = simulate(only: [], () => tasks.map_index(3, turn => match turn {
      0 => place(ann, none)
      1 => admin().post("/accounts/{ann.id}/token", "").status()
      else => close(ann)
    }))

    expect statuses is [204 | 404, 201 | 409, 204]
    expect test_db.rows("select token_hash from account where id = 2") == [[none]]
    expect outlook().json_at("moves") == "[]"
  })
}

test "an account from before they could be closed stays open, even with a blank name" {
  saved: List<Sql> = [
    "insert into account (name, role, token_hash) values ('  ', 'trainee', sha256('a token'))",
  ]
  hall.with_rows(saved, saved_before: :add_account_is_closed, () => {
    blank = Person { id: 2, client: hall.with_token("blank", "a token") }
    expect admin().get("/accounts").json_at("items.1")
      == `{"id":2,"name":"  ","role":"trainee","is_closed":false}`
    expect admin().get("/trainees").text_at("items.0.name") == "  "
    expect blank.client.get("/lines").status() == 200
    expect close(blank) == 204 and blank.client.get("/lines").status() == 401
  })
}
