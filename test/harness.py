"""Starts the built server and calls it, for the scripts here and in slow/.

PROGRAM and PORT say what to run, and where. A member is the response to their joining or logging in.
"""
import contextlib
import http.client
import json
import multiprocessing
import os
import subprocess
import threading
import time
from concurrent.futures import ThreadPoolExecutor

PASSWORD = "a long password"
TILT = {"w": 10**9, "x": 123456789, "y": -987654321, "z": 555555555}
local = threading.local()


@contextlib.contextmanager
def running(head=None):
    """Runs the server, with this CURATOR_NAME if one is given. Kills it at the end."""
    settings = {"CURATOR_NAME": head, "CURATOR_PASSWORD": PASSWORD} if head else {}
    with open("server.log", "a") as log:
        server = subprocess.Popen(
            [os.environ["PROGRAM"]], env=os.environ | settings, stdout=subprocess.PIPE, stderr=log
        )
    try:
        assert server.stdout.readline(), "the server didn't start"
        reconnect()
        yield server
    finally:
        server.kill()
        server.wait()


def reconnect():
    """Gives this thread a new connection."""
    local.connection = http.client.HTTPConnection("127.0.0.1", int(os.environ["PORT"]), timeout=120)


def send(member, method, path, body=None):
    """Returns the response's status and body."""
    if not hasattr(local, "connection"):
        reconnect()
    headers = {"content-type": "application/json"}
    if member:
        headers["authorization"] = f"Bearer {member['token']}"
    local.connection.request(method, path, body and json.dumps(body).encode(), headers)
    response = local.connection.getresponse()
    return response.status, response.read()


def call(member, method, path, body=None, status=200):
    """Returns the JSON of the response, which has to have this status."""
    actual, text = send(member, method, path, body)
    assert actual == status, (method, path, actual, text[:200])
    return json.loads(text) if text else None


def in_processes(work, items):
    """Faster than threads, for work that has no result."""

    def run(share):
        reconnect()
        for item in share:
            work(item)

    fork = multiprocessing.get_context("fork")
    workers = [fork.Process(target=run, args=(items[i::32],)) for i in range(32)]
    for worker in workers:
        worker.start()
    for worker in workers:
        worker.join()
    assert all(worker.exitcode == 0 for worker in workers)


@contextlib.contextmanager
def flood(members, paths, statuses):
    """Has these members ask for these paths on 200 connections. Each has to get one of the statuses."""
    is_over = threading.Event()

    def ask(index):
        while not is_over.wait(0.1):
            status, _ = send(members[index % len(members)], "GET", paths[index % len(paths)])
            assert status in statuses, status

    with ThreadPoolExecutor(200) as pool:
        floods = pool.map(ask, range(200))
        try:
            time.sleep(3)
            yield
        finally:
            is_over.set()
        list(floods)


def enter(path, name):
    return call(None, "POST", path, {"name": name, "password": PASSWORD})


def log_in(name):
    return enter("/login", name)


def join(name):
    return enter("/join", name)


def join_as(cora, name, role):
    member = join(name)
    call(cora, "PUT", f"/members/{member['id']}/role", {"role": role}, status=204)
    return member


def point(x, y=0, z=0):
    return {"x": x, "y": y, "z": z}


def register(cora, name):
    return call(cora, "POST", "/fragments", {"name": name}, status=201)["id"]


def new_reconstruction(author):
    """Returns its path."""
    body = {"name": "Upright", "discussion_radius": 10}
    return "/reconstructions/" + call(author, "POST", "/reconstructions", body, status=201)["id"]


def place(author, path, name, x, status=201, **more):
    body = {"position": point(x), "rotation": TILT, **more}
    return call(author, "PUT", f"{path}/pieces/{name}", body, status)


def pin(member, fragment, at, text="A tooth mark", status=201):
    return call(member, "POST", f"/fragments/{fragment}/comments", {"point": at, "text": text}, status)


def watch(member, path, region):
    return call(member, "POST", f"{path}/watches", {"region": region}, status=201)["id"]
