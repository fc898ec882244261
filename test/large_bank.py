#!/usr/bin/env python3
"""Runs roll calls in a bank of 3,000 through the built server, with callers who work at once."""
import collections
import http.client
import json
import os
import re
import subprocess
import time
import uuid
from concurrent.futures import ThreadPoolExecutor

STAFF, BRANCHES, CALLERS = 3000, 100, 60
PASSWORD = "a-long-enough-password"


def eventually(attempt):
    for _ in range(600):
        try:
            if result := attempt():
                return result
        except ConnectionError:
            pass
        time.sleep(0.1)
    raise TimeoutError("The server didn't get there within a minute.")


class Client:
    cookie = ""

    def call(self, export, **arguments):
        connection = http.client.HTTPConnection("127.0.0.1", int(os.environ["PORT"]), timeout=60)
        headers = {
            "content-type": "application/json",
            "cookie": self.cookie,
            "idempotency-key": str(uuid.uuid4()),
        }
        connection.request("POST", f"/_calls/{export}", json.dumps(arguments), headers)
        reply = connection.getresponse()
        body = reply.read()
        connection.close()
        assert reply.status == 200, (export, reply.status, body)
        self.cookie = reply.getheader("set-cookie", self.cookie).split(";")[0]
        return json.loads(body)


def sign_in(email):
    client = Client()
    client.call("account/sign_in", email=email, password=PASSWORD)
    return client


def mailed_code(email):
    # A mail is logged a line at a time, and another core's lines, such as the audit's, can come
    # between them. So this reads only the mail's own lines, and only those that are complete.
    with open("server.log") as log:
        mail = "".join(re.findall(r"^\S+ mail: (.*\n)", log.read(), re.MULTILINE))
    found = re.search(rf'"{re.escape(email)}": "Your code to join"\n +(\S+)\n', mail)
    return found and found[1]


def join(number):
    client, email = Client(), f"person{number}@example.com"
    client.call("account/join", email=email, password=PASSWORD, code=None)
    code = eventually(lambda: mailed_code(email))
    client.call("account/join", email=email, password=PASSWORD, code=code)
    return client


def volunteer(caller, drill):
    caller.call("check_in/answer", roll_call_id=drill, condition="can_work")
    caller.call("check_in/set_can_call", roll_call_id=drill, can_call=True)


def make_calls(caller, drill):
    outcomes = ["can_work", "can_work", "cannot_work", "needs_help", "no_answer"]
    for person, outcome in zip(caller.call("calling/list")["to_phone"], outcomes):
        call = {"roll_call_id": drill, "id": person["id"]}
        caller.call("calling/open", **call)
        caller.call("calling/record", **call, outcome="can_work", note="")
        caller.call("calling/take_back", **call)
        caller.call("calling/record", **call, outcome=outcome, note="")
    caller.call("check_in/send_note", roll_call_id=drill, note="Still phoning")


def run_drill(pool):
    planner = eventually(lambda: sign_in("planner@example.com"))
    rows = ["Name,Branch,Needed to open,Phone,Email"] + [
        f"Person {i},Branch {i % BRANCHES},5,021 555 {i:04},person{i}@example.com"
        for i in range(STAFF)
    ]
    assert planner.call("staff_import/paste", rows="\n".join(rows))["added"] == STAFF
    _, *callers = pool.map(join, range(CALLERS + 1))

    # The first one leaves, and the list is pasted again with someone new at their address.
    leaver = planner.call("staff/list")[0]["record"]
    planner.call("staff/remove", seen=leaver)
    again = "\n".join(rows).replace("Person 0,", "Newcomer,")
    assert planner.call("staff_import/paste", rows=again) == {"added": 1, "already_listed": STAFF - 1}
    assert planner.call("roll_calls/preparations")["joined_count"] == CALLERS

    began = time.monotonic()
    drill = planner.call("roll_calls/start", occasion="drill", message="")
    list(pool.map(lambda caller: volunteer(caller, drill), callers))
    list(pool.map(lambda caller: make_calls(caller, drill), callers))
    print(f"{CALLERS * 23} changes took {time.monotonic() - began:.1f} s")

    board = planner.call("board/current")
    assert board["total"]["missing"] == STAFF - CALLERS * 5, board["total"]
    assert board["total"]["needs_help"] == CALLERS, board["total"]
    lists = collections.Counter(it["caller_id"] for it in board["people"] if it.get("caller_id"))
    assert list(lists.values()) == [5] * CALLERS, lists
    planner.call("roll_calls/end", seen=board["loose_ends"], told_missing=board["total"]["missing"])
    assert planner.call("history/list")[0]["size"] == STAFF
    run_regional_drill(pool, planner, callers)


def run_regional_drill(pool, planner, callers):
    """Four branches are hit, and the callers work elsewhere. Then it's widened to all of them."""
    branches = [it["id"] for it in planner.call("branches/list")]
    hit = {"ticked": branches[-4:]}
    drill = planner.call("roll_calls/start", occasion="drill", message="", coverage=hit)
    assert planner.call("staff_mail/ask_for_callers", roll_call_id=drill) == CALLERS
    list(pool.map(lambda caller: volunteer(caller, drill), callers[:20]))
    board = planner.call("board/current")
    assert (board["total"]["missing"], board["from_other_branches"]["size"]) == (120, 20), board["total"]
    assert calls_by_branch(board) == {f"Branch {i}": 25 for i in range(96, 100)}

    began = time.monotonic()
    planner.call("widening/add_branches", roll_call_id=drill, branch_ids=branches)
    print(f"adding {BRANCHES - 4} branches took {time.monotonic() - began:.2f} s")

    # The next 200 calls go to the branches where nobody has been phoned yet.
    list(pool.map(lambda caller: caller.call("check_in/answer", roll_call_id=drill, condition="can_work"), callers))
    list(pool.map(lambda caller: volunteer(caller, drill), callers[20:]))
    board = planner.call("board/current")
    assert (board["total"]["missing"], len(board["branches"])) == (STAFF - CALLERS, BRANCHES)
    calls = calls_by_branch(board)
    assert [calls.pop(f"Branch {i}") for i in range(96, 100)] == [25] * 4
    assert len(calls) == BRANCHES - 4 and sum(calls.values()) == 200 and max(calls.values()) == 3, calls
    record_for_several(planner, drill, board)


def record_for_several(planner, drill, board):
    """One branch is recorded at once. Then the whole bank is, with the longest note."""
    one_branch = [it for it in board["people"] if it["branch"] == "Branch 99"]
    for people, note in [(one_branch, ""), (board["people"], "😀" * 500)]:
        ticks = {it["id"]: {"was_urgent": False, "calls_for_help": 0} for it in people}
        began = time.monotonic()
        count = planner.call("branch_call/record", roll_call_id=drill, ticks=ticks, outcome="can_work", note=note)
        print(f"recording {count} people took {time.monotonic() - began:.2f} s")
        recorded = [it for it in planner.call("board/current")["people"] if it["id"] in ticks]
        assert count == len(recorded) == len(people)
        assert all(it["status"] == "can_work" and not it.get("caller_id") for it in recorded)


def calls_by_branch(board):
    return collections.Counter(it["branch"] for it in board["people"] if it.get("caller_id"))


def play(scene):
    settings = {
        "ADMIN_EMAIL": "planner@example.com",
        "ADMIN_PASSWORD": PASSWORD,
        "SMTP": "log",
        "DATA": "data",
    }
    with open("server.log", "w") as log, ThreadPoolExecutor(8) as pool:
        server = subprocess.Popen([os.environ["PROGRAM"]], env=os.environ | settings, stdout=log, stderr=log)
        try:
            scene(pool)
        finally:
            server.terminate()
            server.wait()


if __name__ == "__main__":
    play(run_drill)
