# Notes

## What must always hold
**Pieces and counts**

1. Parts are joined only with parts cut for the same bundle, and only complete, sound sets count as ready to join.
2. A piece counts as repaired only when a scan has named it, and never counts twice as output.
3. Finished garments never outnumber their scarcest part.
4. The piles, a bundle's view and the list of bundles agree on which garments are finished.
5. Nothing that a trainee does makes a finished garment unfinished.
6. A bundle keeps as many garments as were cut, each with a mark for every stage of its line.

**Scans and other writes**

7. Repeating an accepted write within a day, with the same `Idempotency-Key`, changes nothing. Every accepted scan has a key, so it counts once, and a repeat doesn't make it count again after it's withdrawn.
8. An accepted scan is never lost. One that's withdrawn stays in its bundle's events.
9. A withdrawal leaves the scan's pieces just as they were before that scan, and changes no other piece. It never undoes a later scan or report, even one that races with it.
10. No two bundles get the same ticket, and no two scans the same id, even across a restore that's followed by README.md's step.

**Moves**

11. A trainee is suggested, by the outlook or a plan, only for an operation they have been approved to do.
12. Suggested moves never take the last trainee from waiting work. That holds for any of the outlook's moves, and for all of a plan's together. Nor does making any of the outlook's moves lower the number of garments that the line finishes as placed.
13. Suggested moves never bring an operation to more trainees than it has pieces left.
14. A plan has moves only if they finish more garments, or as many sooner. Once they're made, with nothing else changed, it has none.
15. A list of moves is made whole or not at all. Lists that race act as if one came first.

**Accounts**

16. An account has at most one token that works. The admin's is `ADMIN_TOKEN`, and the admin is never shut out.
17. A closed account can do nothing, and is never suggested.

A restore takes the hall back to its backup, so apart from rule 10, these don't cover what it loses or brings back.

## Other rules
**Requests**
- The 400 for a body that a write doesn't take, or can't read, comes before 409 `key_reused` and the route's own refusals. It comes after 401, 403 for a wrong role and 413 for a body that's too large.

**Lines**
- Each part and operation is taken by exactly one later operation, and the last one finishes the garment. Only a line's times can be changed afterward.
- A part that a garment has two of is either listed twice, as left and right, or handled as a pair.
- Names within a line have to differ by more than case. Two lines can't have exactly the same name.

**Scans and faults**
- Where an input of an operation is several parts that were joined earlier, a scan may show any one of their tickets.
- With no `pieces`, a scan finishes every piece that's ready, and is refused if none is. With `"repair": true` it finishes nothing but repairs, and gets 400 if it has no `pieces`.
- A key belongs to the account that sent it, and gets 409 `key_reused` on a different request. A scan that was refused doesn't use up its key, so it's tried afresh if it comes again.
- A scan or a report that's wrong for any of its pieces changes none of them.
- Anyone may scan at any operation, and doing so doesn't change their place.
- Approval only limits who is suggested, and where a list of moves may send them. A trainee may be placed by hand at any operation, even if that leaves work with nobody.
- A piece that's sent back or missing holds up all that it has been joined to. It leaves the output of the operations from there on, and the finished count, until it's repaired or found.
- A repaired piece doesn't go through later operations again. It's repaired where the fault was made, and goes back to where it had got to.
- A missing piece that's found keeps its work. A recut one is out of hand until it arrives, and then starts again, while the parts that it was joined to keep their own work and wait at the join.
- A garment can't be written off. It stays unfinished, and counts toward its line's 20,000, until its pieces are found or recut.
- Faults are listed by bundle, oldest first, and then by piece. A bundle's events are listed oldest first, and one has a `note` only if it was given one.

**Withdrawals**
- A scan is withdrawn whole, however old it is. The withdrawal's event has the caller's `account_id`, and the scan's `bundle_id`, `stage_id` and `pieces`.
- A withdrawal is refused with the first of these that fits:
  1. 404: the id isn't that of a scan, whether of sewing or of a repair.
  2. 403: the caller is a trainee, and the scan is someone else's.
  3. 409 `too_late`: a later event of that bundle names any of the scan's piece numbers, at any part or operation.
  4. 403 `finished`: the caller is a trainee, and the scan finished any of its garments, as every scan of sewing at a line's last operation does.
- Withdrawals, and scans that were withdrawn, count as later events. So a scan is withdrawn only once, and withdrawing it doesn't let the one before it be withdrawn.

**The outlook and the plan**
- Nobody is suggested who is out of the hall, as a new trainee is until they're placed, or who is placed on another line. An approval is for one operation of one line.
- A move's `from` is null for a free trainee. Only the outlook's moves have a `reason`.

**The outlook**
- It plays the line forward from now, with everyone staying where they are, and nothing more being cut or found. Each station starts afresh on what's waiting, takes bundles as they reach it, oldest first in a tie, and passes on together the pieces of a bundle that are in the same state. A repair takes as long as sewing.
- A station's trainees share the work evenly, and the time for each group of pieces that travel together is rounded up to a whole second. So three trainees sew 100 pieces of 10 seconds in 334 seconds as one bundle, and in 400 as bundles of one.
- A station runs out when it first has nothing to sew. One that already has nothing shows 0 seconds, and isn't `next_to_run_out`.
- Its holdup is the operation where the next work to reach it spends longest, following the piece that comes last at each join. If none will reach it, that's an operation with no trainees, or a part that's missing or being recut if all of its remaining work is short of one. If it has sewn all that's cut, it has none.
- Trainees are only sent to work that's waiting now. So a holdup that gets its work in a second has nobody suggested for it yet.
- Holdups are served in order, starting with the one that starves a station soonest. Any other operation that has work and no trainees comes after those.
- Whether a holdup has a piece for one more goes by the trainees who are there now, even if another move would take one. Its pieces left are counted as for the plan.
- A free trainee is suggested first, then one whose station has no work, and then one whose station would still be faster without them than the holdup is now. A tie goes to the one with the fewest approvals on that line, and then to the oldest account.
- A station's last trainee can't be spared if it has work, or will get some as the line is played forward without the moves. That counts those whom earlier moves take, and not those whom they bring. The next in that order is suggested, or nobody. A station that no work will reach may lose its last trainee.

**The plan**
- An operation's pieces left are those that are unsewn or sent back there, even if they haven't arrived yet. It leaves out any for which a part that goes through that operation is missing or being recut.
- An operation's load is its pieces left, times its seconds, divided by its trainees, compared exactly. With no pieces left it's 0. Otherwise, with no trainees it's infinite. Infinite loads tie.
- A trainee can be sent to an operation if it has more pieces left than trainees, counting those sent so far, they're approved for it, and either they're free, or their station's load without them would be below that operation's.
- Trainees are sent one at a time, until nobody can be. Each goes to the operation with the highest load that someone can be sent to, the earliest in a tie. A free trainee goes first, or else the one whose station would be left with the lowest load. A tie goes to the fewest approvals on that line, and then to the oldest account.
- A trainee may be sent more than once. Their one move is from where they really are to where they end up, if those differ. Moves are listed oldest account first.
- The line is played forward as the outlook plays it, without the moves and with them. Each time, `garments` is the number of unfinished ones that get finished, and `seconds` is until the last of those is, or 0 if there are none.
- A plan that has no moves shows the present figures as its planned ones. By rule 14, a line that can't finish any garment even with moves gets none, though it has work and free trainees.

**A list of moves**
- It's refused with the first of these that fits any of its moves:
  1. 400: the list is empty, names a trainee twice, or has a move to where it's from.
  2. 404: the line is unknown, a `from_id` or a `to_id` isn't one of this line's operations, or an account isn't an open trainee's.
  3. 409 `moved`: a trainee isn't where the move says, or is out of the hall. One who's on another line isn't free.
  4. 409 `not_approved`: a trainee isn't approved for where they're sent.
  5. 409 `leaves_work`: the moves, taken together, leave nobody at an operation that had trainees, and could sew or repair a piece now.

**Accounts**
- A new account's name can't be blank, by the same rule as a line's. A name may be the same as another's, and can't be changed.
- A closed account's token gets 401, even on a repeat of an earlier request, and asking for a new one gets 409. Closing it again gets 204.
- A write that races with closing its account either counts as made before that, or gets 401. A supervisor's that was already being saved can finish just after the 204.
- A supervisor may close their own account. Closing a supervisor's doesn't close the accounts that they added, or end the tokens that they handed out.
- A closed trainee has left the hall. They aren't listed among the trainees or counted at a station, and the routes for places and approvals answer 404 for them.
- All that a closed account scanned or reported still counts, and its events keep their `account_id`.
