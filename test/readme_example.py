#!/usr/bin/env python3
"""Runs README.md's example on the built server, and checks what README.md says that it shows."""
import json, re, subprocess
import hall

section = hall.readme_section("Running it")
example = "\n".join(line[4:] for line in section.splitlines() if line.startswith("    "))

# Only the database, the port and the program's path differ.
for shown, used in [
    ("export DATABASE_URL=", "# "),
    ("127.0.0.1:8080", "$URL"),
    ("tmp/main &", '"$PROGRAM" >&2 & trap "kill $!; wait" EXIT'),
]:
    assert shown in example, shown
    example = example.replace(shown, used)

printed = subprocess.run(["bash", "-ec", example], stdout=subprocess.PIPE, text=True, check=True).stdout
replies = [json.loads(line) for line in printed.splitlines() if line]
assert not any("error" in reply for reply in replies), replies

[piles] = [reply for reply in replies if "cut" in reply]
join = piles["operations"][1]
assert join["ready"] == 9 and [(part["name"], part["pieces"]) for part in join["unmatched"]] == [("body", 1)]

outlook, plan = replies[-2:]
assert [piles, outlook, plan] == [json.loads(shown) for shown in re.findall(r"```json(.*?)```", section, re.DOTALL)]

[station], [move] = outlook["stations"], outlook["moves"]
assert station["runs_out_in_seconds"] == 270 and station["held_up_by"]["name"] == "hem"
assert (move["trainee"]["name"], move["to"]["name"]) == ("Bo", "hem")

assert [(move["trainee"]["id"], move["from"], move["to"]["id"]) for move in plan["moves"]] == [(3, None, 3)]
assert plan["as_placed"] == {"garments": 9, "seconds": 270} and plan["as_planned"] == {"garments": 19, "seconds": 900}
