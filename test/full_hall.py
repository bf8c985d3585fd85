#!/usr/bin/env python3
"""Runs the built server on the largest line that it allows, with many scanners at once."""
import random, time
from concurrent.futures import ThreadPoolExecutor
import hall
from hall import call, ok, withdraw

PARTS, OPERATIONS, BUNDLES, SIZE = 50, 150, 100, 200
PAGE = 100
EVERY_PIECE = list(range(1, SIZE + 1))

# Operations go by their index in the line. Those before JOIN each take the part with that index.
JOIN = PARTS

# A piece's number fits in this many bits. `make_garments_differ` uses an operation for each.
BITS = SIZE.bit_length()


def timed(path):
    began = time.monotonic()
    reply = ok("GET", path)
    print(f"GET {path}: {time.monotonic() - began:.2f} s")
    return reply


def within_two_seconds(method, path, body=None):
    began = time.monotonic()
    answer = call(method, path, body)
    taken = time.monotonic() - began
    print(f"{method} {path}: {taken:.2f} s")
    assert taken < 2, (method, path, taken)
    return answer


def at_once(work, items):
    with ThreadPoolExecutor(16) as pool:
        return list(pool.map(work, items))


def add_line():
    """Each part has an operation, then all are joined, and the rest follow in a row."""
    def name(n):
        return f"{n:>03} " + "縫" * 96

    operations = []
    for n in range(OPERATIONS):
        takes = [n] if n < PARTS else range(PARTS, 2 * PARTS) if n == PARTS else [PARTS + n - 1]
        operations.append({"name": name(PARTS + n), "seconds": 10 + n % 7, "takes": list(map(name, takes))})
    return ok("POST", "/lines", {"name": "coats", "parts": list(map(name, range(PARTS))), "operations": operations})


def scan(bundle, operation, **more):
    """Shows the ticket of each part that goes through the operation."""
    parts = [bundle["parts"][operation]] if operation < JOIN else bundle["parts"]
    return hall.scan(bundle["operations"][operation]["id"], parts, **more)


def fill_line():
    """More bundles are cut at once than fit, and just those that fit are taken."""
    cuts = at_once(lambda _: call("POST", "/lines/1/bundles", {"size": SIZE}), range(BUNDLES + 8))
    refusals = [(status, reply.get("code")) for status, reply in cuts if status != 201]
    assert refusals == [(409, "line_full")] * 8, refusals
    return [bundle for status, bundle in cuts if status == 201]


def with_bit(bit):
    return [piece for piece in EVERY_PIECE if piece >> bit & 1]


def make_garments_differ(bundles):
    """Operation n sews the pieces that have bit n, so no two of a bundle are alike. A bundle's scans race."""
    def sew(turn):
        n, bit = divmod(turn, BITS)
        return scan(bundles[n], bit, pieces=with_bit(bit))

    replies = at_once(sew, range(len(bundles) * BITS))
    assert all(status == 201 for status, _ in replies), [r for r in replies if r[0] != 201]


def add_trainees(operations):
    """Each operation gets two, who are approved for one of the parts' operations."""
    def add_trainee(n):
        trainee = ok("POST", "/accounts", {"name": f"trainee {n}", "role": "trainee"})["id"]
        ok("PUT", f"/trainees/{trainee}/place", {"operation_id": operations[n % OPERATIONS]})
        ok("PUT", f"/trainees/{trainee}/approvals/{operations[n % PARTS]}")
        return trainee

    return at_once(add_trainee, range(2 * OPERATIONS))


def check_piles():
    piles = timed("/lines/1/piles")
    assert piles["cut"] == BUNDLES * SIZE and piles["operations"][JOIN]["ready"] == 0
    for bit in range(BITS):
        assert piles["operations"][bit]["output"] == BUNDLES * len(with_bit(bit))


def check_outlook(operations):
    outlook = timed("/lines/1/outlook")
    assert len(outlook["stations"]) == OPERATIONS and outlook["moves"]
    assert outlook["next_to_run_out"]["id"] == operations[0]  # It has 100 a bundle left, at 10 s each.


def check_plan(trainees, operations):
    """Everyone is freed, so the plan has a move for each of them. Returns those, once they're made."""
    def free(n):
        ok("PUT", f"/trainees/{trainees[n]}/place", {})
        for step in range(0, OPERATIONS, 15):
            ok("PUT", f"/trainees/{trainees[n]}/approvals/{operations[(n + step) % OPERATIONS]}")

    at_once(free, range(len(trainees)))
    _, plan = within_two_seconds("GET", "/lines/1/plan")
    assert plan["as_placed"]["garments"] == 0 and plan["as_planned"]["garments"] == BUNDLES * SIZE
    moves = [{"trainee_id": move["trainee"]["id"], "from_id": None, "to_id": move["to"]["id"]} for move in plan["moves"]]
    assert len(moves) == len(trainees)
    assert within_two_seconds("POST", "/lines/1/moves", {"moves": moves})[0] == 204
    _, after = within_two_seconds("GET", "/lines/1/plan")
    assert not after["moves"] and after["as_placed"] == plan["as_planned"]
    return moves


def check_racing_lists(moves, operations):
    """Each trainee at a part's operation is sent on by a list of their own, and all the lists race."""
    # They go to the join or past it, so that none takes over from those who leave another part's operation.
    later = operations[JOIN:]

    def sent_on(move):
        to_id = later[operations.index(move["to_id"])]
        return {"trainee_id": move["trainee_id"], "from_id": move["to_id"], "to_id": to_id}

    leaving = sorted((sent_on(move) for move in moves if move["to_id"] in operations[:PARTS]), key=lambda move: move["from_id"])
    at_once(lambda move: ok("PUT", f"/trainees/{move['trainee_id']}/approvals/{move['to_id']}"), leaving)
    assert within_two_seconds("POST", "/lines/1/moves", {"moves": leaving})[1]["code"] == "leaves_work"
    answers = at_once(lambda move: call("POST", "/lines/1/moves", {"moves": [move]}), leaving)
    assert [(status, reply.get("code")) for status, reply in answers if status != 204] == [(409, "leaves_work")] * PARTS, answers
    assert [operation["trainees"] for operation in ok("GET", "/lines/1/plan")["operations"][:PARTS]] == [1] * PARTS


def check_withdrawals(bundles):
    """Each bundle is scanned whole and withdrawn. The second time, that races with a scan of its last piece."""
    first, second = BITS, BITS + 1  # the first two operations that have sewn nothing yet

    before = ok("GET", "/lines/1/piles")
    scans = at_once(lambda bundle: scan(bundle, first)[1], bundles)
    began = time.monotonic()
    assert all(status == 201 and len(reply["pieces"]) == SIZE for status, reply in at_once(withdraw, scans))
    print(f"{len(scans)} withdrawals: {time.monotonic() - began:.2f} s")
    assert ok("GET", "/lines/1/piles") == before

    def race(turn):
        n, withdraws = divmod(turn, 2)
        time.sleep(random.random() / 10)  # Otherwise the scan nearly always wins.
        return withdraw(scans[n]) if withdraws else scan(bundles[n], second, pieces=[SIZE])

    scans = at_once(lambda bundle: scan(bundle, first)[1], bundles)
    answers = at_once(race, range(2 * len(bundles)))
    for bundle, (scanned, other), (status, reply) in zip(bundles, answers[::2], answers[1::2]):
        assert scanned == 201, other
        shown = ok("GET", f"/bundles/{bundle['id']}")["operations"]
        done = [shown[first]["done"], shown[second]["done"]]
        if status == 201:
            assert reply["id"] < other["id"] and done == [[], [SIZE]], (reply, other, done)
        else:
            assert (status, reply.get("code")) == (409, "too_late"), reply
            assert done == [EVERY_PIECE, [SIZE]], done
    print("withdrawals that won their race:", sum(status == 201 for status, _ in answers[1::2]))


def check_finishing(bundle):
    """The bundle goes all the way, and then is sent back whole and repaired."""
    for operation in range(OPERATIONS):
        assert scan(bundle, operation)[0] == 201
    assert len(timed(f"/bundles/{bundle['id']}")["finished"]) == SIZE
    ok("POST", f"/bundles/{bundle['id']}/rework", {"operation_id": bundle["operations"][JOIN]["id"], "pieces": EVERY_PIECE})
    assert scan(bundle, JOIN, repair=True, pieces=EVERY_PIECE)[0] == 201
    assert ok("GET", "/lines/1/piles")["finished"] == SIZE


def check_recuts(bundles):
    """A whole part of every bundle is recut."""
    recut = {"part_id": bundles[0]["parts"][0]["id"], "pieces": EVERY_PIECE}
    at_once(lambda bundle: ok("POST", f"/bundles/{bundle['id']}/recuts", recut), bundles)
    assert ok("GET", "/lines/1/piles")["finished"] == 0
    assert len(timed("/lines/1/faults")["items"]) == PAGE
    assert len(timed("/lines/1/bundles")["items"]) == BUNDLES


def check_closing(trainees):
    """The course ends, and all of its trainees' accounts are closed at once."""
    at_once(lambda trainee: ok("DELETE", f"/accounts/{trainee}"), trainees)
    outlook = ok("GET", "/lines/1/outlook")
    assert not outlook["stations"] and not outlook["moves"] and not timed("/trainees")["items"]
    assert [account["is_closed"] for account in timed("/accounts")["items"]] == [False] + [True] * (PAGE - 1)


def main():
    """Filling the line is slow, so the scenes share it. Each starts from what the last one left."""
    operations = [operation["id"] for operation in add_line()["operations"]]
    bundles = fill_line()
    make_garments_differ(bundles)
    trainees = add_trainees(operations)

    check_piles()
    check_outlook(operations)
    moves = check_plan(trainees, operations)
    check_racing_lists(moves, operations)
    check_withdrawals(bundles[1:])
    check_finishing(bundles[0])
    check_recuts(bundles)
    check_closing(trainees)


with hall.Server():
    main()
