# Bundles Along the Sewing Line

An HTTP service on Postgres for a garment training hall. It derives the piles between sewing operations from bundle scans, allows for rework and missing pieces, and tells supervisors which station will run out next and which approved trainee could relieve the holdup. NOTES.md has the detailed rules.

## Running it
Build it with `stet build`, which writes tmp/main. Give it an empty Postgres database, version 14 or later, and it makes its own tables. It listens on `HOST` and `PORT`, or 127.0.0.1:8080.

    export DATABASE_URL=postgres://user:password@localhost/hall
    export ADMIN_TOKEN=$(openssl rand -hex 16)
    tmp/main &

`ADMIN_TOKEN` signs in the first supervisor. This sets up a line, cuts a bundle, and scans all but one of its sleeves:

    hall() { curl -s -X "$1" "127.0.0.1:8080$2" -H "Authorization: Bearer $ADMIN_TOKEN" ${3:+--json "$3"}; echo; }

    hall POST /lines '{"name": "shirts", "parts": ["sleeve", "body"], "operations": [
      {"name": "hem", "seconds": 60, "takes": ["sleeve"]},
      {"name": "set sleeves", "seconds": 30, "takes": ["hem", "body"]}]}'
    hall POST /lines/1/bundles '{"size": 10}'
    hall POST /bundles/1/missing '{"part_id": 1, "pieces": [7]}'
    hall POST /scans '{"operation_id": 3, "tickets": ["1-1"]}'
    hall GET /lines/1/piles

Nine sets are ready at "set sleeves", and one body is unmatched. Now cut another bundle, put Ann at the join, and leave Bo free:

    hall POST /lines/1/bundles '{"size": 10}'
    hall POST /accounts '{"name": "Ann", "role": "trainee"}'
    hall POST /accounts '{"name": "Bo", "role": "trainee"}'
    hall PUT /trainees/2/place '{"operation_id": 4}'
    hall PUT /trainees/3/place '{}'
    hall PUT /trainees/3/approvals/3
    hall GET /lines/1/outlook

Ann runs out in 270 seconds, held up by "hem", and the suggested move is to send Bo there.

## Routes
A supervisor may do all that an inspector may, and an inspector all that a trainee may. A write that's sent again with the same `Idempotency-Key` header gets the first reply, so a scanner should send one. A list comes in pages: pass its `next` as `?after=`. A refusal is `{"error": …}`, often with a `code`.

| Route | Who | What it does |
|-|-|-|
| `POST /scans` | trainee | Finishes an operation on a bundle: `operation_id`, `tickets`, and optionally `pieces` and `"repair": true` |
| `POST /bundles/:id/missing` | trainee | Reports pieces missing: `part_id`, `pieces`, and optionally `note` |
| `POST /bundles/:id/recuts` | inspector | Orders pieces recut, with the same fields |
| `POST /bundles/:id/arrivals` | inspector | Reports that pieces were found, or have been recut, with the same fields |
| `POST /bundles/:id/rework` | inspector | Sends pieces back: `operation_id`, `pieces`, and optionally `note` |
| `GET /lines/:id/piles` | trainee | What's ready, sent back, unmatched and output at each operation, and what's finished |
| `GET /lines/:id/faults` | trainee | The pieces that are still to be repaired, found or recut |
| `GET /lines/:id/outlook` | supervisor | When each station runs out, what holds it up, and who to move |
| `GET /lines`, `/lines/:id`, `/lines/:id/bundles` | trainee | Lines, their parts and operations, and their bundles |
| `GET /bundles/:id`, `/bundles/:id/events` | trainee | A bundle's tickets and where its pieces are, and who reported what |
| `POST /lines` | supervisor | Sets up a line, as above |
| `PATCH /operations/:id` | supervisor | Changes the `seconds` that one trainee takes for a piece |
| `POST /lines/:id/bundles` | supervisor | Enters a bundle of `size` garments, and returns a ticket for each part |
| `DELETE /bundles/:id` | supervisor | Removes a bundle that nothing has been reported about |
| `POST /accounts` | supervisor | Adds a person: `name`, and a `role` of trainee, inspector or supervisor |
| `POST /accounts/:id/token` | supervisor | Returns a new bearer token for them, which ends their last one |
| `GET /trainees` | supervisor | Each trainee's place and approvals |
| `PUT`, `DELETE /trainees/:id/approvals/:operation_id` | supervisor | Gives or withdraws an approval |
| `PUT`, `DELETE /trainees/:id/place` | supervisor | Puts a trainee at an `operation_id`, or leaves them free without one. `DELETE` says that they've left the hall |

## What's proved, and what's tested
These are proved of the functions that apply the rules, for every line and every state of its pieces:
- A piece is sewn or repaired only when everything that goes into it is in hand, sewn and free of faults. A recut undoes just the operations that its part goes through, and nothing else changes another stage.
- The number ready at an operation is exactly the number of such complete sets that are unsewn there.
- An operation's output counts each sound piece once, however often it was repaired, and is never more than was cut.
- The number finished is exactly the garments with all their work done, and never more than the pieces in hand of any part.
- The check of a scan's tickets passes just when they're all from one bundle.
- A suggested trainee is approved for that operation, the forecast has work waiting there, and nobody is suggested twice. A station where the forecast has work keeps at least one trainee.

The rest is only tested:
- Loading and saving rows, and passing them to those functions. That includes keeping each bundle's pieces apart, asking for a ticket from each input of a join, and finding each trainee's approvals and how many are at each station. Random scans and faults are compared with a plain model.
- The counts of unmatched, sent back, missing and recut pieces.
- The forecast, whose times are compared with running a line second by second. Which stations have work is compared with the rule for scans. What it names as the holdup, whether a move is offered, and who is picked are tested on examples.
- Roles, scans that race, retries through crashes and lost replies, and the largest line on the built server, whose outlook takes about 0.3 s.
