#!/usr/bin/env python3
"""Backs up and restores the built server's database, with README.md's commands as they're shown."""
import pathlib, random, re, subprocess
import hall
from hall import call, ok

HEM = 3

BACK_UP, *RESTORE = re.findall(r"(?:^    .*\n)+", hall.readme_section("Backing up and restoring"), re.MULTILINE)


def run(commands):
    subprocess.run(["bash", "-ec", commands], stdout=subprocess.DEVNULL, check=True)


def restore():
    server.stop()
    run('psql "$DATABASE_URL" -qc "drop owned by current_user"')  # A script can't make a new database.
    run("".join(RESTORE))
    server.start()


def cut():
    return ok("POST", "/lines/1/bundles", {"size": 10})


def tickets(bundle):
    return [part["ticket"] for part in bundle["parts"]]


def scan_sleeves(bundle):
    return hall.scan(HEM, bundle["parts"][:1])


def check_lost_bundle():
    first = cut()
    run(BACK_UP)
    second = cut()
    restore()
    third = cut()
    assert not set(tickets(third)) & set(tickets(second)), (tickets(second), tickets(third))
    assert all(re.fullmatch(r"\d+-\d+", ticket) for ticket in tickets(third))
    assert scan_sleeves(second)[0] == 404
    assert ok("GET", "/lines/1/piles")["operations"][0]["ready"] == 20
    assert scan_sleeves(first)[0] == 201 and scan_sleeves(third)[0] == 201


def check_accounts_come_back():
    ann, bo = (ok("POST", "/accounts", {"name": name, "role": "trainee"})["id"] for name in ["ann", "bo"])
    tokens = [ok("POST", f"/accounts/{person}/token")["token"] for person in [ann, bo]]
    run(BACK_UP)
    ok("DELETE", f"/accounts/{ann}")
    tokens.append(ok("POST", f"/accounts/{bo}/token")["token"])
    restore()
    assert [call("GET", "/lines", token=token)[0] for token in tokens] == [200, 200, 401]


def check_any_history(rng):
    """Any backup may be restored, even twice or after an older one. No ticket or scan's id comes twice."""
    dump = pathlib.Path("hall.dump")
    made, kept, backups = [], [], []  # `made` and `kept` have a bundle and its scan
    for step in ["back up", "work", "restore", "work", "restore", "work"] + rng.choices(["work", "back up", "restore"], [2, 1, 1], k=30):
        if step == "work":
            for _ in range(rng.randint(1, 5)):
                bundle = cut()
                status, scan = scan_sleeves(bundle)
                assert status == 201, scan
                for old_bundle, old_scan in made:
                    assert not set(tickets(bundle)) & set(tickets(old_bundle)), tickets(bundle)
                    assert scan["id"] != old_scan["id"], scan
                made.append((bundle, scan))
                kept.append((bundle, scan))
        elif step == "back up":
            run(BACK_UP)
            backups.append((dump.read_bytes(), kept[:]))
        else:
            saved, kept[:] = rng.choice(backups)
            dump.write_bytes(saved)
            restore()

    for bundle, scan in made:
        answers = [hall.withdraw(scan)[0], scan_sleeves(bundle)[0]]
        assert answers == ([201, 201] if (bundle, scan) in kept else [404, 404]), (scan, answers)


with hall.Server() as server:
    ok("POST", "/lines", {"name": "shirts", "parts": ["sleeve", "body"], "operations": [
        {"name": "hem", "seconds": 60, "takes": ["sleeve"]},
        {"name": "set sleeves", "seconds": 30, "takes": ["hem", "body"]}]})
    check_lost_bundle()
    check_accounts_come_back()
    check_any_history(random.Random(1))
