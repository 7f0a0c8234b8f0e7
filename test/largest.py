#!/usr/bin/env python3
"""Runs every command on the built server, with as many jobs and workers as it allows and the
longest names and data. Prints how long each one takes. The test runner sets PROGRAM and PORT."""
import os
import socket
import subprocess
import time
from concurrent.futures import ThreadPoolExecutor

JOBS, PER_TIER, CLIENTS = 5_000, 250, 50
DATA = "x" * 16_384
PORT = int(os.environ["PORT"])
TOKEN = "owner-token-for-tests"


class Client:
    def __init__(self):
        self.stream = socket.create_connection(("127.0.0.1", PORT), timeout=60).makefile("rw")
        assert self.ask(f"AUTH {TOKEN}") == "OK owner"

    def ask(self, request):
        self.stream.write(request + "\n")
        self.stream.flush()
        return self.stream.readline().rstrip("\n")

    def listing(self, request):
        count = int(self.ask(request).removeprefix("OK "))
        return [fields(self.stream.readline()) for _ in range(count)]


def fields(reply):
    return dict(word.split("=", 1) for word in reply.split() if "=" in word)


def timed(label, action):
    start = time.monotonic()
    result = action()
    print(f"{label}: {time.monotonic() - start:.3f} s")
    return result


def ask_together(requests):
    """Shares the requests among several clients, and returns the replies in no particular order."""
    def ask_share(index):
        client = Client()
        return [client.ask(request) for request in requests[index::CLIENTS]]

    with ThreadPoolExecutor(CLIENTS) as pool:
        return [reply for share in pool.map(ask_share, range(CLIENTS)) for reply in share]


def ask_for_work(i):
    return f"WORK {i:064} {'cheap' if i % 2 else 'reliable'} {30 + i} {1_000 + i}"


def check():
    owner = Client()
    later = int(time.time()) + 1_000_000_000
    assert owner.ask(f"BUDGET {10**15}") == "OK"
    calls = [ask_for_work(i) for i in range(2 * PER_TIER)]
    assert set(ask_together(calls[::2])) == {"OK idle"}
    submits = [f"SUBMIT {i:064} {1_000 + i} {later + 60 * i} {DATA}" for i in range(JOBS)]
    assert set(timed(f"{JOBS} x SUBMIT", lambda: ask_together(submits))) == {"OK"}
    assert owner.ask("SUBMIT one-more 1 1 x") == "ERR full"

    replies = timed(f"{PER_TIER} x WORK", lambda: ask_together(calls[1::2]))
    given = [fields(reply) for reply in replies if reply != "OK idle"]
    assert len({job["job"] for job in given}) == len(given) == PER_TIER
    assert {owner.ask(ask_for_work(2 * PER_TIER + i)) for i in range(2)} == {"ERR full"}
    assert int(fields(owner.ask("BUDGET"))["held"]) == sum(int(job["max_charge"]) for job in given)

    beats = [f"HEARTBEAT {job['ticket']}" for job in given]
    assert set(timed(f"{len(beats)} x HEARTBEAT", lambda: ask_together(beats))) == {"OK continue"}
    assert timed("WORK", lambda: owner.ask(ask_for_work(0))) == "OK idle"
    first = min(given, key=lambda job: job["job"])
    save = f"CHECKPOINT {first['ticket']} 1 {DATA}"
    assert timed("CHECKPOINT", lambda: owner.ask(save)) in ("OK continue", "OK stop")
    last = max(given, key=lambda job: job["job"])
    extended = fields(timed("EXTEND", lambda: owner.ask(f"EXTEND {last['ticket']} {later}")))
    assert 2 * int(last["max_charge"]) - int(extended["max_charge"]) in (0, 1)
    assert fields(timed("STATUS", lambda: owner.ask(f"STATUS {first['job']}")))["data"] == DATA
    assert [job["flag"] for job in timed("PLAN", lambda: owner.listing("PLAN"))] == ["ok"] * JOBS
    assert len(timed("SPENDING", lambda: owner.listing("SPENDING"))) == 1_000
    assert fields(timed("RENT", lambda: owner.ask("RENT")))["reliable"] == "0"
    assert owner.ask(f"CANCEL {first['job']}") == "OK"
    assert owner.ask(f"SUBMIT one-more {10**9} 253402300799 x") == "OK"


def check_crowded():
    """Each reliable worker has the time for one big job and many small ones, but no medium one."""
    owner = Client()
    now = int(time.time())
    assert owner.ask(f"BUDGET {10**15}") == "OK"
    calls = [f"WORK c{i} cheap 30 1800" for i in range(PER_TIER)]
    calls += [f"WORK r{i} reliable 300 3600" for i in range(PER_TIER)]
    assert set(ask_together(calls)) == {"OK idle"}

    submits = [f"SUBMIT small-{i} 100 {now + 100_000} x" for i in range(JOBS - 2 * PER_TIER)]
    submits += [f"SUBMIT medium-{i} 500000 {now + 1_200_000} x" for i in range(PER_TIER)]
    submits += [f"SUBMIT big-{i} 900000 {now + 1_250_000} x" for i in range(PER_TIER)]
    assert set(ask_together(submits)) == {"OK"}

    assert timed("crowded WORK", lambda: owner.ask(calls[-1])) == "OK idle"
    ticket = fields(owner.ask(calls[0]))["ticket"]
    save = f"CHECKPOINT {ticket} 1 x"
    assert timed("crowded CHECKPOINT", lambda: owner.ask(save)) == "OK continue"
    plan = timed("crowded PLAN", lambda: owner.listing("PLAN"))
    assert len(plan) == JOBS
    assert all(job["flag"] == ("exposed" if "medium" in job["job"] else "ok") for job in plan)


def check_promised():
    """Each reliable worker is busy, and has a line that a later, more urgent job doesn't fit in."""
    owner = Client()
    now = int(time.time())
    assert owner.ask(f"BUDGET {10**15}") == "OK"
    overdue = [f"SUBMIT overdue-{i} 1000 0 x" for i in range(PER_TIER)]
    assert set(ask_together(overdue)) == {"OK"}
    calls = [f"WORK r{i} reliable 300 3600" for i in range(PER_TIER)]
    beats = [f"HEARTBEAT {fields(reply)['ticket']}" for reply in ask_together(calls)]

    submits = [f"SUBMIT small-{i} 100 {now + 100_000} x" for i in range(JOBS - 3 * PER_TIER)]
    submits += [f"SUBMIT big-{i} 900000 {now + 1_250_000} x" for i in range(PER_TIER)]
    assert set(ask_together(submits)) == {"OK"}
    assert set(timed(f"{PER_TIER} x HEARTBEAT", lambda: ask_together(beats))) == {"OK continue"}

    urgent = [f"SUBMIT urgent-{i} 500000 {now + 1_200_000} x" for i in range(PER_TIER)]
    assert set(ask_together(urgent)) == {"OK"}
    plan = timed("promised PLAN", lambda: owner.listing("PLAN"))
    assert len(plan) == JOBS
    assert all((job["flag"] == "ok") == job["job"].startswith(("small", "big")) for job in plan)


def check_pressing():
    """Each reliable worker's line is taken, so every pressing job needs a new machine."""
    owner = Client()
    now, here, rushes = int(time.time()), PER_TIER - 10, 10
    assert owner.ask(f"BUDGET {10**15}") == "OK"
    calls = [f"WORK r{i:063} reliable 300 3600" for i in range(PER_TIER)]
    too_slow = [f"WORK c{i:063} cheap 30 900" for i in range(PER_TIER)]
    assert set(ask_together(calls[:here] + too_slow)) == {"OK idle"}
    batches = [f"SUBMIT batch-{i} 3000 {now + 5_000} x" for i in range(JOBS - rushes)]
    assert set(ask_together(batches)) == {"OK"}
    assert owner.ask(calls[0]) == "OK idle"
    submits = [f"SUBMIT rush-{i} 2000 {now + 2_500} x" for i in range(rushes)]
    assert set(ask_together(submits)) == {"OK"}

    def seconds_for_rent():
        start = time.monotonic()
        assert fields(owner.ask("RENT"))["reliable"] == str(PER_TIER)
        return time.monotonic() - start

    # It's the best of three, since the other tests may be keeping this machine busy.
    seconds = min(seconds_for_rent() for _ in range(3))
    print(f"pressing RENT: {seconds:.3f} s")
    assert seconds < 1

    for call in calls[here:]:
        assert owner.ask(call) == "OK idle"
        seconds_for_rent()
    assert all(job["flag"] == "ok" for job in owner.listing("PLAN") if "rush" in job["job"])


def check_tight():
    """The jobs with places need all the money, so keeping one's pushes out the next."""
    owner = Client()
    now, placed = int(time.time()), JOBS - 1
    assert owner.ask(f"BUDGET {97 * placed}") == "OK"
    calls = [f"WORK c{i} cheap 300 3600" for i in range(PER_TIER)]
    calls += [f"WORK r{i} reliable 300 3600" for i in range(PER_TIER)]
    assert set(ask_together(calls)) == {"OK idle"}
    submits = [f"SUBMIT old-{i} 995 {now + 100_000} x" for i in range(placed)]
    assert set(ask_together(submits)) == {"OK"}
    assert owner.ask(calls[-1]) == "OK idle"

    assert owner.ask(f"SUBMIT new 995 {now + 1_500} x") == "OK"
    assert timed("tight WORK", lambda: owner.ask(calls[-1])) == "OK idle"
    assert fields(timed("tight RENT", lambda: owner.ask("RENT")))["short"] == "97"
    assert [job["job"] for job in owner.listing("PLAN") if job["flag"] != "ok"] == ["new"]


def check_late():
    """The backups need all the money, so thousands of late jobs wait until there's more."""
    owner = Client()
    now, placed = int(time.time()), JOBS // 2
    assert owner.ask(f"BUDGET {194 * placed}") == "OK"
    calls = [f"WORK c{i} cheap 60 1800" for i in range(PER_TIER)]
    calls += [f"WORK r{i} reliable 600 3600" for i in range(PER_TIER)]
    assert set(ask_together(calls)) == {"OK idle"}
    submits = [f"SUBMIT film-{i} 995 {now + 100_000} x" for i in range(placed)]
    submits += [f"SUBMIT overdue-{i} 1495 0 x" for i in range(JOBS - placed)]
    assert set(ask_together(submits)) == {"OK"}

    assert timed("late WORK", lambda: owner.ask(calls[PER_TIER])) == "OK idle"
    assert owner.ask(f"BUDGET {194 * placed + 285}") == "OK"
    assert fields(owner.ask(calls[PER_TIER]))["job"] == "overdue-0"
    assert all((job["flag"] == "ok") == ("film" in job["job"]) for job in owner.listing("PLAN"))


def check_extended():
    """Each reliable worker is busy, and has a line that's due before its time could be doubled."""
    owner = Client()
    now = int(time.time())
    assert owner.ask(f"BUDGET {10**15}") == "OK"
    overdue = [f"SUBMIT overdue-{i} 1000 0 x" for i in range(PER_TIER)]
    assert set(ask_together(overdue)) == {"OK"}
    calls = [f"WORK r{i} reliable 300 3600" for i in range(PER_TIER)]
    tickets = [fields(reply)["ticket"] for reply in ask_together(calls)]
    assert set(ask_together([f"WORK c{i} cheap 30 1" for i in range(PER_TIER)])) == {"OK idle"}

    submits = [f"SUBMIT next-{i} 995 {now + 2_900} x" for i in range(PER_TIER)]
    submits += [f"SUBMIT small-{i} 100 {now + 100_000} x" for i in range(JOBS - 2 * PER_TIER)]
    assert set(ask_together(submits)) == {"OK"}
    for ticket in tickets[:3]:
        reply = timed("EXTEND cut short", lambda: owner.ask(f"EXTEND {ticket} {now + 9_999}"))
        assert int(fields(reply)["until"]) == now + 1_780
    assert all((job["flag"] == "late") == ("overdue" in job["job"]) for job in owner.listing("PLAN"))


def check_capped():
    """Every worker differs, and half of the caps rule them all out. Then every job is paused."""
    owner = Client()
    later = int(time.time()) + 1_000_000_000
    assert owner.ask(f"BUDGET {10**15}") == "OK"
    calls = [ask_for_work(i) for i in range(2 * PER_TIER)]
    assert set(ask_together(calls)) == {"OK idle"}
    names = [f"{i:064}" for i in range(JOBS)]
    assert set(ask_together([f"SUBMIT {name} 1000 {later} x" for name in names])) == {"OK"}
    caps = [f"CAP {name} {1 if i % 2 else 10**15}" for i, name in enumerate(names)]
    assert set(timed(f"{JOBS} x CAP", lambda: ask_together(caps))) == {"OK"}

    plan = timed("capped PLAN", lambda: owner.listing("PLAN"))
    assert [job["flag"] for job in plan] == ["ok", "late"] * (JOBS // 2)
    assert fields(timed("capped RENT", lambda: owner.ask("RENT")))["short"] == "0"
    for _ in range(3):
        ticket = fields(timed("capped WORK", lambda: owner.ask(calls[-1])))["ticket"]
        assert timed("FAIL", lambda: owner.ask(f"FAIL {ticket} {'r' * 64}")) == "OK stop"
    assert fields(owner.ask(f"STATUS {names[0]}"))["state"] == "paused"
    assert timed("RESUME", lambda: owner.ask(f"RESUME {names[0]}")) == "OK"

    pauses = [f"PAUSE {name}" for name in names]
    assert set(timed(f"{JOBS} x PAUSE", lambda: ask_together(pauses))) == {"OK"}
    assert [job["state"] for job in owner.listing("PLAN")] == ["paused"] * JOBS
    assert owner.ask("SUBMIT one-more 1 1 x") == "ERR full"
    assert owner.ask(calls[-1]) == "OK idle"


def check_takeovers():
    """Each reliable worker is too slow for its job, and new ones save as many as there's room for."""
    owner = Client()
    now, fast = int(time.time()), 5
    assert owner.ask(f"BUDGET {10**15}") == "OK"
    slow = range(PER_TIER - fast)
    assert set(ask_together([f"SUBMIT stuck-{i:03} 995 {now + 1_500} x" for i in slow])) == {"OK"}
    assert "OK idle" not in ask_together([f"WORK slow{i} reliable 100 900" for i in slow])
    assert set(ask_together([f"WORK c{i} cheap 30 1" for i in range(PER_TIER)])) == {"OK idle"}
    submits = [f"SUBMIT small-{i} 100 {now + 900_000} x" for i in range(JOBS - PER_TIER)]
    assert set(ask_together(submits + [f"SUBMIT rush 995 {now + 1_400} x"])) == {"OK"}

    assert owner.ask("QUOTE reliable 300 3600") == "OK"
    rent = fields(timed("takeover RENT", lambda: owner.ask("RENT")))
    assert rent["reliable"] == str(len(slow) + 1)
    calls = [f"WORK fast{i} reliable 300 3600" for i in range(fast)]
    assert timed("takeovers refused", lambda: owner.ask(calls[0])) == "OK idle"
    for i, call in enumerate(calls[1:]):
        assert fields(timed("takeover", lambda: owner.ask(call)))["job"] == f"stuck-{i:03}"


for run in (
    check, check_crowded, check_promised, check_pressing, check_tight, check_late, check_extended,
    check_capped, check_takeovers,
):
    server = subprocess.Popen(
        [os.environ["PROGRAM"], "--listen", f"127.0.0.1:{PORT}", "--data", run.__name__],
        env={**os.environ, "TOKENS": f"owner:{TOKEN}"},
        stdout=subprocess.PIPE,
    )
    try:
        assert server.stdout.readline().startswith(b"listening on")
        run()
    finally:
        server.terminate()
        server.wait()
