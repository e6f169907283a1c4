#!/usr/bin/env python3
"""Drives the built program, $PROGRAM, through a backlog of 5,000 items and ten years of periods."""
import json
import os
import random
import subprocess

from terminal import Terminal

COUNT = 5000
arguments = ["large.json", "--today", "2027-01-06"]


def effort(design, building, testing):
    return {"design": design, "building": building, "testing": testing}


def save(items, deleted_work=()):
    backlog = {"start": "2027-01-04", "periods": [effort(30, 70, 40)] * 260, "items": items}
    if deleted_work:
        backlog["deleted_work"] = deleted_work
    with open("large.json", "w") as file:
        json.dump(backlog, file)


def saved():
    with open("large.json") as file:
        return json.load(file)


def ranking():
    return saved()["items"]


rng = random.Random(1)
items = [
    {
        "id": number,
        "title": f"Item {number}",
        "estimate": effort(rng.randint(0, 2), rng.randint(1, 5), rng.randint(0, 3)),
        "needs": [number - 10] if number > 10 else [],
        "promise": {"by": "2031-12-31"},
    }
    for number in range(1, COUNT + 1)
]
save(items)

command = [os.environ["PROGRAM"], *arguments, "--print"]
report = subprocess.run(command, capture_output=True, text=True, check=True).stdout
assert f"{COUNT}. #{COUNT} Item {COUNT}" in report and "Promises that slipped" in report

with Terminal(arguments, lines=40, columns=120) as terminal:
    press = terminal.press
    terminal.wait_for("q quit")
    press("2\x1b[Fs", f"If #{COUNT} moves here")
    press("\x1b[H\r", f"Lifted #{COUNT}")
    chain = list(range(10, COUNT + 1, 10))
    assert [item["id"] for item in ranking()] == chain + [n for n in range(1, COUNT) if n % 10]

    press("u", "Undone")
    assert [item["id"] for item in ranking()] == list(range(1, COUNT + 1))
    press("aLast\r", f"Added #{COUNT + 1}")
    assert ranking()[-1]["title"] == "Last"

    # The hardest job for `s`: half the items to pass, the rest to carry, and no rank that helps.
    for item in items:
        item["needs"] = []
    items[-1].update(needs=list(range(COUNT // 2, COUNT)), not_before="2040-01-01")
    save(items)
    press("u", "elsewhere")
    # That takes about half a second. The rest is for a busy machine.
    assert press("\x1b[Fs", "sooner.") < 5

    press("h", f"Split #{COUNT}")
    first, second = ranking()[-2:]
    assert first["needs"] == items[-1]["needs"] and second["needs"] == first["needs"] + [first["id"]]

    # Every item has records, in three periods, and the upper half of them are under way.
    for item in items:
        item.update(needs=[], not_before=None, under_way=item["id"] <= COUNT // 2)
        item["records"] = [
            {"day": day, "days": effort(0, 0.01, 0)}
            for day in ["2027-01-05", "2027-01-19", "2027-02-02"]
        ]
    save(items)
    press("d", "reloaded")
    press("b", f"Began #{COUNT}")
    assert ranking()[COUNT // 2]["id"] == COUNT and ranking()[COUNT // 2]["under_way"]
    press("w", "Days worked")
    press("\t\t0.5\r", f"Recorded #{COUNT}")
    assert len(ranking()[COUNT // 2]["records"]) == 4
    press(" \x1b[H\r", f"Lifted #{COUNT}")
    assert ranking()[0]["id"] == COUNT
    press("h", f"Split #{COUNT}")
    assert [item["id"] for item in ranking()[:3]] == [COUNT + 1, COUNT, 1]
    press("u", "Undone")
    press("b", "Paus")  # The rest of the word is on the screen already, and may not be drawn again.
    assert ranking()[COUNT // 2]["id"] == COUNT and not ranking()[COUNT // 2]["under_way"]

    # As many items again have been deleted, and have left their days behind.
    deleted_work = [record for item in items for record in item["records"]]
    save(items, deleted_work)
    press(" ", "elsewhere")
    press("\x1b[F\r", "Title")
    items[-1]["title"] = "Retitled"
    save(items, deleted_work)
    press("\r", "Retitled")
    press("\rd", "charged.")
    assert len(ranking()) == COUNT - 1 and len(saved()["deleted_work"]) == len(deleted_work) + 3

    terminal.quit()
