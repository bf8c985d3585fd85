#!/usr/bin/env python3
"""Runs the built server on the largest line that it allows, with many scanners at once."""
import random, time
from concurrent.futures import ThreadPoolExecutor
import hall
from hall import call, ok, withdraw

PARTS, OPERATIONS, BUNDLES, SIZE = 50, 150, 100, 200


def timed(path):
    began = time.monotonic()
    reply = ok("GET", path)
    print(f"GET {path}: {time.monotonic() - began:.2f} s")
    return reply


def within_two_seconds(method, path, body=None):
    began = time.monotonic()
    answer = call(method, path, body)
    taken = time.monotonic() - began
    print(f"{method} {path}: {taken:.2f} s")
    assert taken < 2, (method, path, taken)
    return answer


def at_once(work, items):
    with ThreadPoolExecutor(16) as pool:
        return list(pool.map(work, items))


def add_line():
    """Each part has an operation, then all are joined, and the rest follow in a row."""
    def name(n):
        return f"{n:>03} " + "縫" * 96

    operations = []
    for n in range(OPERATIONS):
        takes = [n] if n < PARTS else range(PARTS, 2 * PARTS) if n == PARTS else [PARTS + n - 1]
        operations.append({"name": name(PARTS + n), "seconds": 10 + n % 7, "takes": list(map(name, takes))})
    return ok("POST", "/lines", {"name": "coats", "parts": list(map(name, range(PARTS))), "operations": operations})


def scan(bundle, operation, parts, **more):
    return hall.scan(bundle["operations"][operation]["id"], bundle["parts"][parts], **more)


def check_plan(trainees, operations):
    """Everyone is freed, so the plan has a move for each of them."""
    def free(n):
        ok("PUT", f"/trainees/{trainees[n]}/place", {})
        for step in range(0, OPERATIONS, 15):
            ok("PUT", f"/trainees/{trainees[n]}/approvals/{operations[(n + step) % OPERATIONS]}")

    at_once(free, range(len(trainees)))
    _, plan = within_two_seconds("GET", "/lines/1/plan")
    assert plan["as_placed"]["garments"] == 0 and plan["as_planned"]["garments"] == BUNDLES * SIZE
    moves = [{"trainee_id": move["trainee"]["id"], "from_id": None, "to_id": move["to"]["id"]} for move in plan["moves"]]
    assert len(moves) == len(trainees)
    assert within_two_seconds("POST", "/lines/1/moves", {"moves": moves})[0] == 204
    _, after = within_two_seconds("GET", "/lines/1/plan")
    assert not after["moves"] and after["as_placed"] == plan["as_planned"]

    # Each trainee at a part's operation is sent on by a list of their own, and all the lists race.
    def sent_on(move):
        to_id = operations[(operations.index(move["to_id"]) + 60) % OPERATIONS]
        return {"trainee_id": move["trainee_id"], "from_id": move["to_id"], "to_id": to_id}

    leaving = sorted((sent_on(move) for move in moves if move["to_id"] in operations[:PARTS]), key=lambda move: move["from_id"])
    at_once(lambda move: ok("PUT", f"/trainees/{move['trainee_id']}/approvals/{move['to_id']}"), leaving)
    assert within_two_seconds("POST", "/lines/1/moves", {"moves": leaving})[1]["code"] == "leaves_work"
    answers = at_once(lambda move: call("POST", "/lines/1/moves", {"moves": [move]}), leaving)
    assert [(status, reply.get("code")) for status, reply in answers if status != 204] == [(409, "leaves_work")] * PARTS, answers
    assert [operation["trainees"] for operation in ok("GET", "/lines/1/plan")["operations"][:PARTS]] == [1] * PARTS


def check_withdrawals(bundles):
    """Each bundle is scanned whole and withdrawn. The second time, that races with a scan of its last piece."""
    before = ok("GET", "/lines/1/piles")
    scans = at_once(lambda bundle: scan(bundle, 8, slice(8, 9))[1], bundles)
    began = time.monotonic()
    assert all(status == 201 and len(reply["pieces"]) == SIZE for status, reply in at_once(withdraw, scans))
    print(f"{len(scans)} withdrawals: {time.monotonic() - began:.2f} s")
    assert ok("GET", "/lines/1/piles") == before

    def race(turn):
        n, withdraws = divmod(turn, 2)
        time.sleep(random.random() / 10)  # Otherwise the scan nearly always wins.
        return withdraw(scans[n]) if withdraws else scan(bundles[n], 9, slice(9, 10), pieces=[SIZE])

    scans = at_once(lambda bundle: scan(bundle, 8, slice(8, 9))[1], bundles)
    answers = at_once(race, range(2 * len(bundles)))
    for bundle, (scanned, other), (status, reply) in zip(bundles, answers[::2], answers[1::2]):
        assert scanned == 201, other
        done = [operation["done"] for operation in ok("GET", f"/bundles/{bundle['id']}")["operations"][8:10]]
        if status == 201:
            assert reply["id"] < other["id"] and done == [[], [SIZE]], (reply, other, done)
        else:
            assert (status, reply.get("code")) == (409, "too_late"), reply
            assert done == [list(range(1, SIZE + 1)), [SIZE]], done
    print("withdrawals that won their race:", sum(status == 201 for status, _ in answers[1::2]))


def check_hall():
    line = add_line()
    operations = [operation["id"] for operation in line["operations"]]

    # More bundles are cut at once than fit, and just those that fit are taken.
    cuts = at_once(lambda _: call("POST", "/lines/1/bundles", {"size": SIZE}), range(BUNDLES + 8))
    refusals = [(status, reply.get("code")) for status, reply in cuts if status != 201]
    assert refusals == [(409, "line_full")] * 8, refusals
    bundles = [bundle for status, bundle in cuts if status == 201]

    # No two garments of a bundle are left alike, and eight scanners race on each bundle.
    def with_bit(bit):
        return [piece for piece in range(1, SIZE + 1) if piece >> bit & 1]

    scans = [(bundle, bit) for bundle in bundles for bit in range(8)]
    replies = at_once(lambda s: scan(s[0], s[1], slice(s[1], s[1] + 1), pieces=with_bit(s[1])), scans)
    assert all(status == 201 for status, _ in replies), [r for r in replies if r[0] != 201]

    def add_trainee(n):
        trainee = ok("POST", "/accounts", {"name": f"trainee {n}", "role": "trainee"})["id"]
        ok("PUT", f"/trainees/{trainee}/place", {"operation_id": operations[n % OPERATIONS]})
        ok("PUT", f"/trainees/{trainee}/approvals/{operations[n % PARTS]}")
        return trainee

    trainees = at_once(add_trainee, range(2 * OPERATIONS))

    piles = timed("/lines/1/piles")
    assert piles["cut"] == BUNDLES * SIZE and piles["operations"][PARTS]["ready"] == 0
    for bit in range(8):
        assert piles["operations"][bit]["output"] == BUNDLES * len(with_bit(bit))

    outlook = timed("/lines/1/outlook")
    assert len(outlook["stations"]) == OPERATIONS and outlook["moves"]
    assert outlook["next_to_run_out"]["id"] == operations[0]  # It has 100 a bundle left, at 10 s each.

    check_plan(trainees, operations)
    check_withdrawals(bundles[1:])

    # One bundle goes all the way, and then has a whole part recut.
    first = bundles[0]
    for n in range(OPERATIONS):
        assert scan(first, n, slice(n, n + 1) if n < PARTS else slice(None))[0] == 201
    assert len(timed(f"/bundles/{first['id']}")["finished"]) == SIZE
    every_piece = list(range(1, SIZE + 1))
    ok("POST", f"/bundles/{first['id']}/rework", {"operation_id": operations[PARTS], "pieces": every_piece})
    assert scan(first, PARTS, slice(None), repair=True, pieces=every_piece)[0] == 201
    assert ok("GET", "/lines/1/piles")["finished"] == SIZE
    recut = {"part_id": line["parts"][0]["id"], "pieces": every_piece}
    at_once(lambda bundle: ok("POST", f"/bundles/{bundle['id']}/recuts", recut), bundles)
    assert ok("GET", "/lines/1/piles")["finished"] == 0
    assert len(timed("/lines/1/faults")["items"]) == 100
    assert len(timed("/lines/1/bundles")["items"]) == BUNDLES

    # The course ends, and all of its trainees' accounts are closed at once.
    at_once(lambda trainee: ok("DELETE", f"/accounts/{trainee}"), trainees)
    outlook = ok("GET", "/lines/1/outlook")
    assert not outlook["stations"] and not outlook["moves"] and not timed("/trainees")["items"]
    assert [account["is_closed"] for account in timed("/accounts")["items"]] == [False] + [True] * 99


with hall.Server():
    check_hall()
