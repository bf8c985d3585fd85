# Reviews

## 2027-01-09, at commit 5345465
**No bug was found.**

### What was tried
All of it ran on the real server and Postgres.
- **Odd input:** names, notes, piece numbers, tickets, ids, keys and pages, with strangers, wrong roles and a key that's reused on another scan's withdrawal. Nothing got a 500.
- **Races and a restart:** 24 callers made about 49,000 scans, repairs, reports and withdrawals on three bundles at a time, and the server was killed once in the middle. Every accepted request was in the events just once, and replaying those gave the same bundles, faults and finished counts. None of the 1,266 withdrawals undid a later event. Scans also raced with a withdrawal, a deletion, their own copy and the closing of their account, 300 times each.
- **The outlook and the plan:** on 60 drawn lines of up to 40 bundles, the times that stations run out and the plan's moves and figures matched a model that was written for this review. `POST /lines/:id/moves` took every list that either suggested.
- **Size:** the largest line, with the longest names and 300 trainees who were approved for everything, was planned in 0.3 s. A line with a million finished garments showed its piles in 0.12 s. With 27 callers working flat out on the largest line, one scan took 12 s and one new bundle got 503.

### For the owner to decide
Each of these was seen, and is as README.md or NOTES.md says. The likeliest to hurt come first.
1. **Should a trainee be able to withdraw a scan that finished a garment?** Ann scans hem and "set sleeves", and at once withdraws the second: 403 `finished`. The ticket allows it and rule 11 forbids it. So every slip at a line's last operation needs an inspector.
2. **Should closing a supervisor end the tokens that they handed out?** A supervisor asks for another supervisor's token and an inspector's, and is then closed. Both tokens go on working, and a fault that's reported with one is put down to the inspector. No route shows who handed a token out, so shutting someone out for sure means replacing everyone's.
3. **Should withdrawing a scan let the one before it be withdrawn?** Ann scans the wrong bundle at two operations in a row, and withdraws the second. The first then gets 409 `too_late`, even for an inspector. It has to be sent back, which lists the false faults that the ticket set out to avoid.
4. **Should a withdrawal that has a body be refused?** With `{"pieces": [1]}`, a withdrawal of a scan of ten gets 201 and withdraws all ten. The route takes no body, but a scan with a field that it doesn't know gets 400.
5. **Should the outlook move a station's only trainee when work is about to reach it?** Ann's station gets 600 seconds of work in one second, and she's suggested, as `idle`, for a five-second job elsewhere.
6. **Should there be a way to write garments off?** Those that are lost for good stay in the faults, and count toward a line's 20,000 for ever. With that many missing, a bundle of one gets 409 `line_full`, and the old bundles can't be deleted.
7. **Should a repeat of a withdrawn scan say that it was withdrawn?** With the same key, it gets the first 201 and nothing is sewn. That's right for a retry, but a scanner that reuses the key for the real sewing loses it without warning.
8. **Should inspectors be stopped from taking a line far past 20,000 unfinished garments?** On the largest line, with the extra garments put in by SQL, the outlook and the plan worked at 108,000 and got 507 at 152,000. A hall is unlikely to get there.
