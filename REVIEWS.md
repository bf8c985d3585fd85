# Reviews

## 2027-01-09, at commit 5345465
**No bug was found.**

### What was tried
All of it ran on the real server and Postgres.
- **Odd input:** names, notes, piece numbers, tickets, ids, keys and pages, with strangers, wrong roles and a key that's reused on another scan's withdrawal. Nothing got a 500.
- **Races and a restart:** 24 callers made about 49,000 scans, repairs, reports and withdrawals on three bundles at a time, and the server was killed once in the middle. Every accepted request was in the events just once, and replaying those gave the same bundles, faults and finished counts. None of the 1,266 withdrawals undid a later event. Scans also raced with a withdrawal, a deletion, their own copy and the closing of their account, 300 times each.
- **The outlook and the plan:** on 60 drawn lines of up to 40 bundles, the times that stations run out and the plan's moves and figures matched a model that was written for this review. `POST /lines/:id/moves` took every list that either suggested.
- **Size:** the largest line, with the longest names and 300 trainees who were approved for everything, was planned in 0.3 s. A line with a million finished garments showed its piles in 0.12 s. With 27 callers working flat out on the largest line, one scan took 12 s and one new bundle got 503.

### For the owner to decide
Each of these was seen, and is as README.md or NOTES.md says. The likeliest to hurt come first.
1. **Should a trainee be able to withdraw a scan that finished a garment?** Ann scans hem and "set sleeves", and at once withdraws the second: 403 `finished`. The ticket allows it and rule 11 forbids it. So every slip at a line's last operation needs an inspector.
2. **Should closing a supervisor end the tokens that they handed out?** A supervisor asks for another supervisor's token and an inspector's, and is then closed. Both tokens go on working, and a fault that's reported with one is put down to the inspector. No route shows who handed a token out, so shutting someone out for sure means replacing everyone's.
3. **Should withdrawing a scan let the one before it be withdrawn?** Ann scans the wrong bundle at two operations in a row, and withdraws the second. The first then gets 409 `too_late`, even for an inspector. It has to be sent back, which lists the false faults that the ticket set out to avoid.
4. **Should a withdrawal that has a body be refused?** With `{"pieces": [1]}`, a withdrawal of a scan of ten gets 201 and withdraws all ten. The route takes no body, but a scan with a field that it doesn't know gets 400.
5. **Should the outlook move a station's only trainee when work is about to reach it?** Ann's station gets 600 seconds of work in one second, and she's suggested, as `idle`, for a five-second job elsewhere.
6. **Should there be a way to write garments off?** Those that are lost for good stay in the faults, and count toward a line's 20,000 for ever. With that many missing, a bundle of one gets 409 `line_full`, and the old bundles can't be deleted.
7. **Should a repeat of a withdrawn scan say that it was withdrawn?** With the same key, it gets the first 201 and nothing is sewn. That's right for a retry, but a scanner that reuses the key for the real sewing loses it without warning.
8. **Should inspectors be stopped from taking a line far past 20,000 unfinished garments?** On the largest line, with the extra garments put in by SQL, the outlook and the plan worked at 108,000 and got 507 at 152,000. A hall is unlikely to get there.

## 2027-01-09, at commit db4fdf5
**One small bug was found.** This review looked where the one above didn't.

### The bug
**A repeated request for a token ends the token that the first one gave.**
- **Input:** add a trainee, who is account 2. Send `POST /accounts/2/token` with an `Idempotency-Key`, and give them the token, which works. Send the same request again with the same key, as a late retry would.
- **Right answer:** the repeat changes nothing, and their token goes on working. README.md says that a write that's sent again within a day with the same key gets the first reply. Neither it nor NOTES.md makes an exception of this route.
- **What it did:** the repeat got 201 with a different token, and the trainee's got 401. A repeat also ended a token that had been handed out since, under another key. So the trainee can't scan until a supervisor gives them another. No work is lost.

A comment in the code shows that the route ignores keys on purpose, but its callers aren't told.

### What was tried
All of it ran on the built server and Postgres.
- **Repeats:** every write was sent twice with one key, including the largest line and bundle, and all but the token's got the first reply. The cutting of a bundle that has since been deleted gets 409 `already_done`, which README.md doesn't mention, but which does no harm. With its saved expiry moved back, a scan's key held at 23:59 and had lapsed at 24:01.
- **Two copies of the server:** 12 callers made about 62,000 requests and retried on either copy, while database connections were cut 60 times. All 14,375 that were accepted were in the events just once, and replaying those gave the saved marks. None of the 1,862 withdrawals undid a later event.
- **Upgrades and backups:** a hall that was set up by the first finished build showed the same after upgrading, and its scans and a repair could be withdrawn. A dump and restore kept the hall, and the database still refused to delete an event or a garment.
- **The end of a shift:** up to 300 trainees scanned or withdrew at the same instant, and 200 scanned one bundle. None was refused, and none waited a second. On the largest line, cuts, plans and moves kept up with 30 scans a second.
- **Following the advice:** on 250 drawn lines, the outlook's moves were made until it had none, and they never went round in a circle. Then each plan's moves gave the figures that it had promised.
- **Size:** a bundle with a fault at all 200 stages, and the longest names, was listed in pages of 1, 7 and 100 without a gap. With 300 trainees approved for every operation of 30 of the largest lines, a plan took 1.4 s. With 60 such lines it took 3.3 s, which is over its two seconds, but no hall would have that many approvals.

### For the owner to decide
Each of these was seen, and an owner could fairly accept it. The likeliest to hurt come first.
1. **Should the outlook undo a plan?** Cut ten shirts, with two free trainees who are approved for both operations. The plan puts one at each, for 10 garments in 900 seconds. The outlook at once moves the second to hem, as `idle`, which leaves no garment to be finished as placed. The plan then moves one back, and so on. On 22 of the 198 drawn lines whose plan had moves, following the outlook straight after the plan finished fewer garments.
2. **Should a mistaken recut be withdrawable?** An inspector orders the sleeves recut on the wrong bundle, whose ten shirts are finished. Reporting that they've arrived leaves 0 finished, and no output at either operation. The only way back is to scan sewing that nobody did again.
3. **Should tickets stay unique after a restore?** A bundle that was cut after a backup had the tickets 10-1 and 10-2. After the restore, the next bundle got the same two, and a scan of the lost bundle's ticket sewed the new one. So their parts could be joined without warning. README.md says nothing of backups.
4. **Should a bundle be deletable once all of its scans are withdrawn?** One that's entered by mistake, scanned and withdrawn gets 409 `bundle_in_use`. It stays in the piles and the plan as real work.
5. **Should several trainees be able to share one piece?** With one piece of 600 seconds left and one trainee at it, the plan sends nine more and promises 60 seconds.
6. **Should the forecast round up each bundle's time?** Three trainees with 100 pieces of 10 seconds run out in 334 seconds if those are one bundle, and in 400 if they're bundles of one. NOTES.md doesn't mention rounding.
