# Bundles Along the Sewing Line

This is an HTTP service for a garment training hall, which keeps its data in Postgres. Trainees scan their work as they finish it, and inspectors send faulty pieces back or order them recut. From that, the service works out what is waiting at each step of the sewing, and tells supervisors where to move trainees.

## What it's for
A **line** makes one style of garment out of cut parts, such as sleeves and bodies. An **operation** is one step of the sewing, such as hemming the sleeves. It takes a part, or the work of an earlier operation, and one that takes several is a **join**. A **station** is an operation together with the trainees who are placed at it. A trainee who is in the hall but at no station is **free**.

A **bundle** is a batch of garments that were cut together, and its pieces are numbered from 1. Each of its parts travels separately with a **ticket**, such as `12-3` for part 3 of bundle 12. A trainee who finishes an operation scans the tickets of what went into it. Pieces are only joined within a bundle and by number, so sleeve 3 waits for body 3. The **piles** count what is waiting at each operation.

A station runs out when it has nothing to sew, and its **holdup** is what it's then waiting for. That's usually a slow or unstaffed operation earlier in the line, but it can be a missing part.

A supervisor has two kinds of advice. Both suggest a trainee only for an operation that they've been approved to do, and neither moves anybody by itself.
- **Use the outlook to see what's about to go wrong.** It says when each station will run out, what holds it up, and who could be spared to relieve that. It only relieves holdups, so following it alone can finish an order later than moving nobody.
- **Use the plan to finish the order.** It spreads the trainees over all the work that's left, and says how many garments get finished and when, without its moves and with them. It has moves only if they finish more garments, or as many sooner.

Their times suppose that a station's trainees can share any piece, so that two sew one in half the time. Neither sends anyone to an operation that already has a trainee for each piece that's left. NOTES.md has the detailed rules.

## Running it
Build it with `stet build`, which writes tmp/main. Give it an empty Postgres database, version 14 or later, and it makes its own tables. It listens on `HOST` and `PORT`, or 127.0.0.1:8080. Once it's ready, `/healthz` answers `ok`, and the last command here waits for that.

    export DATABASE_URL=postgres://user:password@localhost/hall
    export ADMIN_TOKEN=$(openssl rand -hex 16)
    tmp/main &
    curl -sf -o /dev/null --retry 60 --retry-delay 1 --retry-all-errors 127.0.0.1:8080/healthz

`ADMIN_TOKEN` signs in the first supervisor, who is account 1. To replace it, restart with another. The rest of this example calls the server as that supervisor, from bash:

    hall() { curl -s -X "$1" "127.0.0.1:8080$2" -H "Authorization: Bearer $ADMIN_TOKEN" ${3:+--json "$3"} "${@:4}"; echo; }

Set up a line of shirts, whose reply gives the sleeve the id 1, the body 2, "hem" 3 and "set sleeves" 4. Then cut a bundle of ten, report sleeve 7 missing, and scan the other sleeves as hemmed:

    hall POST /lines '{"name": "shirts", "parts": ["sleeve", "body"], "operations": [
      {"name": "hem", "seconds": 60, "takes": ["sleeve"]},
      {"name": "set sleeves", "seconds": 30, "takes": ["hem", "body"]}]}'
    hall POST /lines/1/bundles '{"size": 10}'
    hall POST /bundles/1/missing '{"part_id": 1, "pieces": [7]}'
    hall POST /scans '{"operation_id": 3, "tickets": ["1-1"]}' -H "Idempotency-Key: $(openssl rand -hex 16)"
    hall GET /lines/1/piles

The piles show that nine sets are ready at "set sleeves", and that one body has no sleeve to match it:

```json
{"cut": 10, "finished": 0,
 "parts": [
  {"id": 1, "name": "sleeve", "in_hand": 9, "missing": 1, "recutting": 0},
  {"id": 2, "name": "body", "in_hand": 10, "missing": 0, "recutting": 0}],
 "operations": [
  {"id": 3, "name": "hem", "ready": 0, "sent_back": 0, "unmatched": [], "output": 9},
  {"id": 4, "name": "set sleeves", "ready": 9, "sent_back": 0,
   "unmatched": [{"id": 2, "name": "body", "pieces": 1}], "output": 0}]}
```

Now cut another bundle, and add Ann and Bo, who become accounts 2 and 3. Put Ann at "set sleeves", leave Bo free, and approve Bo for "hem":

    hall POST /lines/1/bundles '{"size": 10}'
    hall POST /accounts '{"name": "Ann", "role": "trainee"}'
    hall POST /accounts '{"name": "Bo", "role": "trainee"}'
    hall PUT /trainees/2/place '{"operation_id": 4}'
    hall PUT /trainees/3/place '{}'
    hall PUT /trainees/3/approvals/3
    hall GET /lines/1/outlook

The outlook says that Ann runs out in 270 seconds, held up by "hem", and suggests sending Bo there:

```json
{"next_to_run_out": {"id": 4, "name": "set sleeves"},
 "stations": [
  {"operation": {"id": 4, "name": "set sleeves"}, "trainees": 1,
   "runs_out_in_seconds": 270, "held_up_by": {"id": 3, "name": "hem"}}],
 "unattended": [{"id": 3, "name": "hem"}],
 "moves": [
  {"trainee": {"id": 3, "name": "Bo"}, "from": null, "to": {"id": 3, "name": "hem"}, "reason": "free"}]}
```

Ask for the plan too:

    hall GET /lines/1/plan

It also sends Bo to "hem". As placed, 9 garments are finished in 270 seconds, and as planned, 19 in 900:

```json
{"operations": [
  {"id": 3, "name": "hem", "pieces_left": 10, "trainees": 0, "planned_trainees": 1},
  {"id": 4, "name": "set sleeves", "pieces_left": 19, "trainees": 1, "planned_trainees": 1}],
 "moves": [{"trainee": {"id": 3, "name": "Bo"}, "from": null, "to": {"id": 3, "name": "hem"}}],
 "as_placed": {"garments": 9, "seconds": 270},
 "as_planned": {"garments": 19, "seconds": 900}}
```

One request makes all of a plan's moves, and its reply is empty:

    hall POST /lines/1/moves '{"moves": [{"trainee_id": 3, "from_id": null, "to_id": 3}]}'

## Faults and mistakes
An inspector sends a faulty piece back to the operation that has to repair it. Keep every ticket with its bundle after a join, since a repair needs the same tickets as sewing did. Anyone may report a piece missing, and an inspector then reports it found or orders it recut.

A scan that was made by mistake can be withdrawn, by the `id` in its reply, until a later event of that bundle names one of its pieces. A bundle's **events** are all of its scans, reports and withdrawals.

## Routes
Every route but `/healthz` needs an account's token, as in the example. A supervisor may do all that an inspector may, and an inspector all that a trainee may. A list comes in pages of up to 100, so pass its `next` as `?after=`. A refusal is `{"error": …}`, often with a `code`.

A write that takes no body gets 400 if it's sent one, and changes nothing. Those are a withdrawal, a request for a token, giving an approval and every `DELETE`. An empty body or `{}` counts as none.

A query string on a write is ignored, so `DELETE /bundles/2?pieces=1` deletes the whole bundle.

A write that's sent again within a day, with the same `Idempotency-Key` header, changes nothing and gets the first reply. There are two exceptions to that reply, which get 409 `already_done` in its place: a request for a token, since tokens aren't stored, and the cutting of a bundle that has since been deleted. If the reply with a token was lost, ask again with a new key.

Every scan needs an `Idempotency-Key`, or it gets 400 `key_required`, and other writes may leave it out. A scan with a new key, or one that comes again after more than a day, is a new scan. So a scanner should make a random key for each scan, keep it for that scan's retries, and give up on them within a day.

| Route | Who | What it does |
|-|-|-|
| `POST /scans` | trainee | Finishes an operation on a bundle: `operation_id`, `tickets`, and optionally `pieces`. A repair has `"repair": true`, and has to name its `pieces`. Every scan needs an `Idempotency-Key` |
| `POST /scans/:id/withdrawal` | trainee | Withdraws a scan, so that its pieces are unsewn there again, or sent back if it was a repair. It has no body, and returns a new event with the action `withdraw`. If the scan is someone else's or finished a garment, it takes an inspector. It gets 409 `too_late` if a later event of the bundle names any of those pieces |
| `POST /bundles/:id/missing` | trainee | Reports pieces missing: `part_id`, `pieces`, and optionally `note`. If a garment is finished, it takes an inspector |
| `POST /bundles/:id/recuts` | inspector | Orders pieces recut, with the same fields |
| `POST /bundles/:id/arrivals` | inspector | Reports that pieces were found, or have been recut, with the same fields |
| `POST /bundles/:id/rework` | inspector | Sends pieces back: `operation_id`, `pieces`, and optionally `note` |
| `GET /lines/:id/piles` | trainee | What's ready, sent back, unmatched and output at each operation, and what's finished |
| `GET /lines/:id/faults` | trainee | The pieces that are still to be repaired, found or recut |
| `GET /lines/:id/outlook` | supervisor | When each station runs out, what holds it up, and who to move |
| `GET /lines/:id/plan` | supervisor | The pieces left at each operation, the moves that would balance the whole line, and how many garments get finished and when, without those moves and with them |
| `POST /lines/:id/moves` | supervisor | Makes all of a list of `moves`, or none. Each has a `trainee_id`, a `to_id`, and a `from_id` unless the trainee is free. It refuses a list that's stale, sends someone without approval, or takes the last trainee from waiting work |
| `GET /lines`, `/lines/:id`, `/lines/:id/bundles` | trainee | Lines, their parts and operations, and their bundles |
| `GET /bundles/:id`, `/bundles/:id/events` | trainee | A bundle's tickets and where its pieces are, and who reported what |
| `POST /lines` | supervisor | Sets up a line, as above |
| `PATCH /operations/:id` | supervisor | Changes the `seconds` that one trainee takes for a piece |
| `POST /lines/:id/bundles` | supervisor | Enters a bundle of `size` garments, and returns a ticket for each part |
| `DELETE /bundles/:id` | supervisor | Removes a bundle that nothing has been reported about |
| `POST /accounts` | supervisor | Adds a person: `name`, and a `role` of trainee, inspector or supervisor |
| `GET /accounts` | supervisor | Every account, oldest first, with its `id`, `name`, `role` and `is_closed` |
| `POST /accounts/:id/token` | supervisor | Returns a new bearer token for them, which ends their last one. A repeat with the same key gets 409 `already_done`. It refuses account 1, whose token is `ADMIN_TOKEN` |
| `DELETE /accounts/:id` | supervisor | Closes an account for good. It refuses account 1 |
| `GET /trainees` | supervisor | Each trainee's place and approvals |
| `PUT`, `DELETE /trainees/:id/approvals/:operation_id` | supervisor | Gives or withdraws an approval |
| `PUT`, `DELETE /trainees/:id/place` | supervisor | Puts a trainee at an `operation_id`, or leaves them free without one. `DELETE` says that they've left the hall |
| `GET /healthz` | anyone | Answers `ok` while the server is taking requests. It doesn't check the database |

## Limits
- A line has at most 50 parts and 150 operations, and a bundle has 1 to 200 garments.
- A piece takes from 1 second to a day. A name has up to 100 characters, and a note 500.
- A request's body may have 64 KiB, or 1 MiB to set up a line. A larger one gets 413.
- A line refuses a bundle that would give it over 20,000 unfinished garments, with 409 `line_full`. Inspectors can take it past that, by finding fault with finished garments or withdrawing their scans.
- On the largest line, with 300 trainees, a plan and a list of moves are each answered within two seconds, and a whole plan fits in one list.
- On that line, the outlook and the plan can run out of memory and fail with 507 from about 120,000 unfinished garments, if no two in a bundle are alike.

## Changing to another build
A new build brings the tables up to date as it starts. Once any scan has been withdrawn, don't go back to a build from before withdrawals, since it can't list that bundle's events.

## Backing up and restoring
All that the hall has saved is in the database. Back it up at any time, even while the server runs:

    pg_dump --format=custom --file=hall.dump "$DATABASE_URL"

To restore it, stop every copy of the server, point `DATABASE_URL` at a new, empty database, and run:

    pg_restore --single-transaction --no-owner --dbname="$DATABASE_URL" hall.dump

**Then take this step, and only after it start the server.** Without it, new bundles get the tickets of those that were cut since the backup, so that parts of two bundles can be joined, and new scans get the ids of lost ones.

    psql "$DATABASE_URL" -c "select setval(ids, greatest(nextval(ids), (extract(epoch from now()) * 1000)::bigint))
      from unnest('{bundle_id_seq, event_id_seq}'::regclass[]) as ids"

It moves the ids of bundles and events on to the time in milliseconds, so a new ticket looks like `1799486441780-1`, and a lost bundle's gets 404. Take it after every restore, even of a backup that was restored before.

The step's limit is that it only skips the ids that the database's clock has passed. That's all of them if the clock is right, was right at each earlier restore, and the hall has since averaged under 1,000 bundles and 1,000 events a second. If the server was started first, a bundle that it cut may already have a lost one's tickets, and the step doesn't change those.

A restore puts the whole hall back as it was at the backup:
- **It loses** every later bundle, scan, report, line, account, token, approval, place and change of time. Enter a lost bundle again, and replace its tickets. Lost lines' and accounts' ids are given out again, so look those up afresh. Later keys are lost too, so a retry of a lost write is made as a new one.
- **It brings back** what was ended since. Closed accounts are open again, and their tokens and replaced ones work, so close or replace those again at once. Deleted bundles, withdrawn scans and withdrawn approvals are back too.

## What's proved, and what's tested
### Proved
These hold for every line and every state of its pieces. They share three gaps, which are only tested:
- **Loading.** A proof can't see what a SQL statement does. So each supposes that the right rows were loaded, such as a line's garments and the trainees who are in the hall.
- **Saving.** The rules on pieces are proved for one garment at a time. That a request saves their answer for the right pieces, and changes no others, is only tested.
- **Roles.** The rules on trainees suppose that signing in gave the caller the right account and role.

Scans and reports:
- **Tickets.** Sewing or a repair is only recorded once tickets for that one bundle have been checked. They pass just when there's one from each input of the operation, and none for a part that doesn't go through it.
- **Taking turns.** Nothing is recorded about a bundle until the same transaction has loaded it, by the call that locks it.
- **Pieces.** A piece is sewn or repaired only when everything that goes into it is in hand, sewn and free of faults. If such a piece is unsewn, the rule lets it be sewn. No action is taken on a piece twice in a row.
- **Recuts.** A recut undoes just the operations that its part goes through. Any other action changes only the part or operation that it names.
- **Repairs.** A repair is only recorded for a scan that says `"repair": true`, and for just the pieces that it names. Sending a sound piece back and repairing it leaves its garment as it was.
- **Withdrawals.** Withdrawing a scan leaves each of its garments as the scan found it, if nothing has happened to that garment since. A withdrawal is only recorded for a scan that was looked up, for just that scan's work, and after a search has found no later event. A trainee can only withdraw their own. That the lookup and the search find the right events is only tested, and so is that a withdrawal is accepted when it should be.
- **Trainees.** A trainee's scan, report or withdrawal is refused if any of its pieces belongs to a finished garment.

Counts:
- **Piles.** The number ready at an operation is exactly the number of complete sets that are unsewn there, and a bundle's view lists pieces as ready by the same rule. An operation's output counts each sound piece once, however often it was repaired, and is never more than was cut. The counts of unmatched, sent back, missing and recut pieces are exact too. Copying the counts into the reply is only tested.
- **Finished garments.** A bundle's view lists exactly the garments with all their work done. The piles never have more finished garments than the pieces in hand of any part, or than any operation's output. But the piles and the list of bundles get their number of finished garments from the database, and that it's right is only tested.

Moves, where a station has *work waiting* if it could sew or repair a piece now. Some of these suppose that a line's stages have different ids, which the database ensures.
- **Approvals.** Each move in the outlook or a plan names a trainee, where they are now, and an operation that they're approved for.
- **The last trainee.** A staffed station that has work waiting still has a trainee after any of the outlook's moves, or after all of a plan's. For the outlook, so does one that work will reach, because a garment needs it, has the parts for it, and has a trainee at each operation that it needs on the way. That a plan lists each trainee at most once is only tested.
- **Garments that get finished.** If a garment has all its parts, and a trainee at each operation that it still needs, then it still does after any of the outlook's moves. That the forecast counts just those garments as finished is only tested.
- **A piece for each.** An operation that the outlook or a plan sends someone to ends up with no more trainees than it has pieces left. That holds after any of the outlook's moves, or after all of a plan's.
- **The outlook.** Each move goes to a holdup that has work waiting. No holdup gets two, and nobody is suggested twice. Such a holdup goes without only if it has a trainee for each piece left, or everyone who's approved for it is there already, is being sent elsewhere or can't be spared. If work is waiting with nobody at it, and a free trainee is approved for it, then someone is sent there or that trainee is sent elsewhere. Which stages are holdups, and when stations run out, are only tested.
- **The plan.** The pieces left at each operation are exact. When it has finished spreading the trainees, nobody else can be sent anywhere, and spreading them again moves nobody. It's only tested that the spreading always finishes, that it goes by the right amounts of work, and that the plan shows its moves when they would help.
- **A plan's gain.** It's checked on every call that a plan's moves finish more garments, or as many sooner, and otherwise they're dropped. That the figures it compares are right is only tested.
- **A list of moves.** One check passes just when each trainee is in the hall, is where their move says, and is approved for where it sends them. Another refuses just when the moves take the last trainee from waiting work. That the route makes these checks, and in the right order, is only tested.

### Checked by the database
It refuses any change that would break one of these, whichever route or program makes it. A test sends it changes that break each.
- A bundle keeps its id, its line and as many garments as were cut. They're numbered from 1, and none moves to another bundle.
- A garment starts newly cut, and keeps a mark for each stage of its line. Garments that were saved before this rule was added weren't checked again.
- A stage is never moved, given another id or deleted, and none is added to a line that has a bundle.
- An event is never changed or deleted, and a bundle that has one is never deleted.
- No token is stored for account 1, or for a closed account.
- Account 1 is never marked closed, and no update reopens one that is.

### Only tested
The whole server:
- **Against a model.** Random shifts run on both the server and a plain model, which is what tests loading and saving rows, and writing replies. A line of shirts runs beside a drawn one of up to four parts and six operations. The shifts have scans with right and wrong tickets, late repeats of earlier scans, withdrawals, faults, approvals, places, lists of moves and trainees whose accounts are closed. After each step, the whole of the piles, the faults, each bundle's view, its count of finished garments, the outlook and the plan are compared.
- **Every write.** Each one is tested to refuse a body that it doesn't understand, and to change nothing then, or when it's repeated with its key.

Lines, scans and reports:
- **Lines and events.** Setting up a line, its limit of unfinished garments, the history of events and the paging of lists are tested on examples.
- **Scans.** Tests show that a scan needs a key, and counts once for a day. They race scans with each other, with a recut and with a deletion, and retry them through crashes and lost replies.
- **Withdrawals.** Tests show that a withdrawal never undoes a later scan or report, when it races with one or with another withdrawal, and that it's made once and whole through crashes. They also cover the order of its refusals, and scans that an earlier build saved.

The outlook, the plan and moves:
- **The forecast.** Its times, holdups and finished garments are compared with running drawn lines second by second, from any state of their pieces.
- **The outlook's choices.** Which holdup is served first, who is picked and the reason that's given are tested on examples and against the model.
- **The plan's choices.** Which operation it serves next and who it sends are tested on examples and against a plain model.
- **A list of moves.** Tests show that it's made whole or not at all, through crashes, and when it races with another or with a trainee leaving.

Accounts:
- **Roles and tokens.** Tests cover what each role may do. They show that each account has just its latest token, with every kind of account asking for every other's.
- **Closed accounts.** Tests show that one is refused by every route and never suggested, and what becomes of requests that race with closing it.

The built server, through the scripts in test/:
- **The example.** The commands under "Running it" are run, and the replies that it shows are compared.
- **Backing up and restoring.** Those commands are run through a drawn history of restores. No ticket or scan's id is given out twice, and a closed account and a replaced token come back.
- **The largest line.** Its outlook takes about 0.3 s. With 300 trainees, its plan and a list that moves them all each have to take under two seconds. Withdrawals race with scans there too.
