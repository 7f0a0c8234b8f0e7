#!/usr/bin/env python3
"""Keeps the built server too busy to answer in time, in several ways, and checks that only the
workers that really go silent lose their jobs. Each way takes minutes, and prints how long replies
waited.

    stet build && slow/overload.py tmp/main [WAY ...]
"""
import os
import random
import socket
import subprocess
import sys
import tempfile
import time
from concurrent.futures import ThreadPoolExecutor

JOBS, PER_TIER, SECONDS = 5_000, 250, 180
TOKEN = "owner-token-for-tests"

# What the owner keeps sending, on how many connections, and whether workers connect for each call.
WAYS = {
    "status": (["STATUS first-0"], 1, False),
    "pipelined": (["STATUS first-0"] * 200, 1, False),
    "crowd": (["RENT"], 600, False),
    "reconnecting": (["STATUS first-0"], 300, True),
}


class Client:
    def __init__(self, port):
        self.stream = socket.create_connection(("127.0.0.1", port), timeout=900).makefile("rw")
        assert self.ask(f"AUTH {TOKEN}") == "OK owner"

    def ask_all(self, requests):
        self.stream.write("".join(request + "\n" for request in requests))
        self.stream.flush()
        return [self.stream.readline().rstrip("\n") for _ in requests]

    def ask(self, request):
        return self.ask_all([request])[0]


def fields(reply):
    return dict(word.split("=", 1) for word in reply.split() if "=" in word)


def fill_queue(owner):
    """Returns each worker's request for work, and the fields of the reply that it got."""
    now, draw = int(time.time()), random.Random(1).randint
    assert owner.ask(f"BUDGET {10**12}") == "OK"
    firsts = [f"SUBMIT first-{i} 1000 {now + 4_000} x" for i in range(PER_TIER)]
    assert set(owner.ask_all(firsts)) == {"OK"}
    calls = [f"WORK c{i} cheap {60 + i % 9} {1_800 + i}" for i in range(PER_TIER)]
    calls += [f"WORK r{i} reliable {300 + i} {3_600 + i % 20}" for i in range(PER_TIER)]
    workers = [(call, fields(owner.ask(call))) for call in calls]

    others = [
        f"SUBMIT other-{i} {draw(500, 3_000)} {now + draw(5_000, 30_000)} x"
        for i in range(JOBS - PER_TIER)
    ]
    assert set(owner.ask_all(others)) == {"OK"}
    budget = fields(owner.ask("BUDGET"))
    assert owner.ask(f"BUDGET {int(budget['spent']) + int(budget['held']) + 300_000}") == "OK"
    return workers


def check(port, requests, connections, reconnects):
    owner = Client(port)
    workers = fill_queue(owner)
    _, abandoned = workers.pop(PER_TIER - 1)
    end = time.monotonic() + SECONDS
    waits, owner_waits, ended, states = [], [], set(), set()
    moved = {job["job"] for call, job in workers if job and "reliable" in call}

    def work(client, call, job):
        while (start := time.monotonic()) < end:
            if reconnects:
                client = Client(port)
            if job:
                job["done"] = int(job["done"]) + 5
                reply = client.ask(f"CHECKPOINT {job['ticket']} {job['done']} x")
                assert reply in ("OK continue", "OK stop", "ERR ended"), reply
                if reply == "ERR ended":
                    ended.add(job["job"])
                if reply != "OK continue":
                    job = None
            else:
                reply = client.ask(call)
                assert reply.startswith("OK"), reply
                job = fields(reply)
                if job and "reliable" in call:
                    moved.add(job["job"])
            waits.append(time.monotonic() - start)
            time.sleep(max(start + 10 - time.monotonic(), 0))

    def pester(client):
        while (start := time.monotonic()) < end:
            for reply in client.ask_all(requests):
                assert reply.startswith("OK"), reply
                states.add(fields(reply).get("state"))
            owner_waits.append(time.monotonic() - start)

    tasks = [(work, Client(port), *worker) for worker in workers]
    tasks += [(pester, Client(port)) for _ in range(connections)]
    with ThreadPoolExecutor(len(tasks)) as pool:
        for future in [pool.submit(*task) for task in tasks]:
            future.result()
    caught_up = time.monotonic()

    for who, times in (("workers", sorted(waits)), ("owner", sorted(owner_waits))):
        print(f"  {who}: half waited {times[len(times) // 2]:.1f} s, and one {times[-1]:.1f} s")
    assert not ended - moved, f"{len(ended - moved)} live workers lost their jobs"
    assert "waiting" not in states

    # The worker that never called again vanishes all the same.
    while fields(Client(port).ask(f"STATUS {abandoned['job']}"))["state"] == "cheap":
        assert time.monotonic() < caught_up + 65
        time.sleep(1)


for way in sys.argv[2:] or WAYS:
    print(way, flush=True)
    with tempfile.TemporaryDirectory() as data:
        server = subprocess.Popen(
            [sys.argv[1], "--listen", "127.0.0.1:0", "--data", data],
            env={**os.environ, "TOKENS": f"owner:{TOKEN}"},
            stdout=subprocess.PIPE,
        )
        try:
            check(int(server.stdout.readline().rsplit(b":", 1)[1]), *WAYS[way])
        finally:
            server.terminate()
            server.wait()
