#!/usr/bin/env python3
"""One caller sends the longest notes on a colleague, nearly as often as the server allows in a day.

It takes over a minute, so the gate doesn't run it. Run it from the project's top, after `stet build`.
"""
import os
import sys
import tempfile

sys.dont_write_bytecode = True
sys.path.append(os.path.abspath("test"))
from large_bank import eventually, join, play, sign_in, volunteer

ROWS = """Name,Branch,Needed to open,Phone,Email
Ann,Petone,1,555 0100,person0@example.com
Bo,Petone,,555 0101,person1@example.com"""
NOTES = 95_000


def flood(pool):
    planner = eventually(lambda: sign_in("planner@example.com"))
    planner.call("staff_import/paste", rows=ROWS)
    ann, bo = join(0), join(1)
    drill = planner.call("roll_calls/start", occasion="drill", message="")
    volunteer(ann, drill)
    call = {"roll_call_id": drill, "id": ann.call("calling/list")["to_phone"][0]["id"]}
    report = call | {"outcome": "can_work", "note": "😀" * 500}
    list(pool.map(lambda _: ann.call("calling/record", **report), range(NOTES)))

    # Bo can still ask for help, and the planner can see that, send it and end the drill.
    assert bo.call("check_in/standing")["reported"] == "can_work"
    bo.call("check_in/answer", roll_call_id=drill, condition="needs_help")
    assert planner.call("board/current")["total"]["needs_help"] == 1
    planner.call("follow_up/send_help", seen=planner.call("follow_up/file", **call)["case"])
    planner.call("roll_calls/end", seen=planner.call("board/current")["loose_ends"], told_missing=0)
    assert planner.call("history/one", id=drill)["board"]["total"]["needs_help"] == 1


os.environ["PROGRAM"] = os.path.abspath("tmp/main")
os.environ.setdefault("PORT", "8099")
with tempfile.TemporaryDirectory() as folder:
    os.chdir(folder)
    play(flood)
print("passed")
