// Approving trainees and placing them.
import keys
import server/scenarios
import ./collared
import ./hall { Operation, add_person, admin, approve, place, with_line }

with scenarios
with Keys, keys.KeyChecks = hall.test_keys()

fn first_trainee() -> Text { admin().get("/trainees").json_at("items.0") }

test "supervisors approve trainees and place them" {
  with_line(collared.line(), bundles: [3, 3], () => {
    ann = add_person("ann")
    expect first_trainee()
      == `{"id":2,"name":"ann","is_present":false,"operation_id":null,"approved_for":[]}`
    for operation in [collared.run_collar, collared.hem, collared.hem] {
      expect approve(ann, operation) == 204
    }

    for operation in [collared.hem, collared.set_sleeves] { expect place(ann, operation) == 204 }
    expect first_trainee()
      == `{"id":2,"name":"ann","is_present":true,"operation_id":6,"approved_for":[4,5]}`

    expect admin().delete("/trainees/2/approvals/4").status() == 204
    expect admin().delete("/trainees/2/approvals/4").status() == 404
    expect place(ann, none) == 204
    expect first_trainee()
      == `{"id":2,"name":"ann","is_present":true,"operation_id":null,"approved_for":[5]}`

    expect admin().delete("/trainees/2/place").status() == 204
    expect first_trainee().contains(`"is_present":false`)
  })
}

test "only a trainee is approved or placed, only at an operation, and only by a supervisor" {
  with_line(collared.line(), bundles: [3, 3], () => {
    (ann, ida) = (add_person("ann"), add_person("ida", "inspector"))
    expect approve(ida, collared.hem) == 404 and place(ida, collared.hem) == 404
    part = Operation { id: collared.sleeve }
    expect approve(ann, part) == 404 and place(ann, part) == 404
    expect admin().get("/trainees").int_at("items.size") == 1
    for client in [ann.client, ida.client] {
      expect client.put("/trainees/2/approvals/4", "").status() == 403
      expect client.put("/trainees/2/place", `{}`).status() == 403
      expect client.get("/trainees").status() == 403
    }
  })
}
