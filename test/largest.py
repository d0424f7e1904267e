#!/usr/bin/env python3
"""Runs the built server on real sockets and files, with the largest things that its quotas allow.

A reconstruction gets 1,000 pieces, 16 levels deep, and a watcher has 100 watches on it. Only a few
of its fragments get their full 1,200 comments, unless FULL_FRAGMENTS asks for more.
"""
import contextlib
import os
import re
import time
from concurrent.futures import ThreadPoolExecutor

from harness import call, flood, in_processes, join, join_as, log_in, new_reconstruction
from harness import pin, place, point, reconnect, register, running, watch

ASSEMBLIES = 15
FRAGMENTS = 1000 - ASSEMBLIES
FULL_FRAGMENTS = int(os.environ.get("FULL_FRAGMENTS", 3))


def timed(label, work):
    reconnect()  # The last one may have been idle for too long.
    began = time.monotonic()
    result = work()
    print(f"{time.monotonic() - began:8.3f} s  {label}", flush=True)
    return result


def in_threads(work, items):
    with ThreadPoolExecutor(32) as pool:
        return list(pool.map(work, items))


def build_skeleton(cora):
    path = new_reconstruction(cora)
    for level in range(ASSEMBLIES):
        place(cora, path, f"a{level}", 0, within=f"a{level - 1}" if level else None)

    def add_fragment(i):
        fragment = register(cora, f"Fragment {i}")
        place(cora, path, f"f{i}", i * 1000, fragment=fragment, within=f"a{ASSEMBLIES - 1}")
        return fragment

    fragments = in_threads(add_fragment, range(FRAGMENTS))
    place(cora, path, "one-too-many", 0, status=409)
    return path, fragments


def add_comments(cora, fragments):
    """Returns how many it added. The first fragment's are near each other, and as long as can be."""
    wanted = [(i, n) for i in range(FRAGMENTS) for n in range(1000 if i < FULL_FRAGMENTS else 1)]
    scholars = [join_as(cora, f"scholar{i}", "scholar") for i in range(len(wanted) // 10_000 + 1)]
    first = [(scholars[index // 10_000], i, n) for index, (i, n) in enumerate(wanted)]

    # A fragment's last 200 places only go to members who have few comments on it.
    latecomers = [join_as(cora, f"latecomer{i}", "scholar") for i in range(20)]
    last = [(latecomers[n % 20], i, n) for i in range(FULL_FRAGMENTS) for n in range(1000, 1200)]

    def add(comment):
        member, i, n = comment
        step, text = (1, "\x01" * 2000) if i == 0 else (50, "A tooth mark")
        at = point(n % 10 * step, n // 10 % 10 * step, n // 100 * step)
        pin(member, fragments[i], at, text)

    in_processes(add, first)
    in_processes(add, last)
    return len(first) + len(last)


def read_notices(member, path):
    """Returns the ids of the comments that have entered all 100 watches."""
    ids, batch = [], {"next": 0, "has_more": True}
    while batch["has_more"]:
        batch = call(member, "GET", f"{path}?after={batch['next']}")
        for pin in (pin for notice in batch["notices"] for pin in notice["pins"]):
            assert len(pin["entered"]) == 100 and not pin["left"]
            ids.append(pin["comment"]["id"])
    return sorted(ids)


def check_lists(ann, path, watch_id):
    def get(what):
        return timed("GET " + re.sub("[0-9a-f]{32}", ":id", what), lambda: call(ann, "GET", what + "?limit=200")["items"])

    assert len(get(f"{path}/pieces")) == len(get(f"{path}/pins")) == 200
    assert get(f"/watches/{watch_id}/pins") == get(f"{path}/pins")
    discussions = get(f"{path}/discussions")
    assert get(f"/watches/{watch_id}/discussions") == discussions
    assert discussions[0]["size"] == discussions[0]["unread"] == 1200
    assert len(get(f"{path}/discussions/{discussions[0]['id']}")) == 200


def check_lists_in_a_flood(ann, path, watch_id):
    """While one member asks for the costliest lists on 200 connections, Ann still gets hers."""
    mal = join("mal")
    his_watch = watch(mal, path, {"shape": "sphere", "center": point(-10**9), "radius": 0})
    costly = [f"{path}/discussions", f"{path}/discussions/1"]
    costly += [f"/watches/{his_watch}/discussions", f"/watches/{his_watch}/pins"]

    # The last two statuses are how the library holds off a caller who has kept a core busy.
    with flood([mal], costly, {200, 429, 503, 504}):
        check_lists(ann, path, watch_id)


def share_widely(cora):
    """Returns a fragment that's in as many reconstructions as it may be."""
    fragment = register(cora, "Type specimen")
    for number, count in enumerate([1000] + [10] * 20):
        rex = join_as(cora, f"rex{number}", "researcher")
        in_threads(lambda _: place(rex, new_reconstruction(rex), "it", 0, fragment=fragment), range(count))
    place(cora, new_reconstruction(cora), "it", 0, status=409, fragment=fragment)
    return fragment


def check_revisions(cora, ann, bo, comment):
    """Ann's comment gets its most versions, each as long as can be, and is answered and withdrawn."""
    path = f"/comments/{comment}"
    texts = [f"{n:02}" + "\x01" * 1998 for n in range(2, 22)]
    timed("correct it 19 times", lambda: [call(ann, "PATCH", path, {"text": text}) for text in texts[:19]])
    call(ann, "PATCH", path, {"text": texts[19]}, status=409)
    assert len(timed("list its versions", lambda: call(bo, "GET", f"{path}/versions"))["items"]) == 20
    timed("mark its last version", lambda: call(bo, "PUT", f"{path}/read?version=20", status=204))
    timed("answer it", lambda: call(cora, "POST", f"{path}/replies?version=20", {"text": texts[0]}, status=201))
    assert len(timed("list the replies", lambda: call(ann, "GET", "/replies?unread=true"))["items"]) == 1
    timed("withdraw it", lambda: call(cora, "DELETE", path, status=204))
    assert not call(bo, "GET", f"{path}/versions")["items"]


def check_quotes(cora):
    """Fills a fragment with a chain of replies, which each quote a longest version that's on disk."""
    fragment = register(cora, "Disputed tooth")
    debaters = [join_as(cora, f"{i:02}".ljust(146, "d") + "é" * 54, "scholar") for i in range(22)]  # longest names
    authors = debaters[:2] * 500 + debaters[2:] * 10
    text, quote = "😀" * 2000, "😀" * 100 + "…"

    def debate():
        last = pin(authors[0], fragment, point(0), text)["id"]
        for answered, author in zip(authors, authors[1:]):
            reply = call(author, "POST", f"/comments/{last}/replies", {"text": text}, status=201)["id"]
            call(answered, "PATCH", f"/comments/{last}", {"text": "\x01" * 2000})
            last = reply

    timed("answer and correct 1,199 comments", debate)
    reader, path = debaters[0], new_reconstruction(cora)
    for _ in range(100):
        watch(reader, path, {"shape": "sphere", "center": point(0), "radius": 1})
    place(cora, path, "t" * 100, 0, fragment=fragment)

    [notice] = timed("tell a watcher of them", lambda: call(reader, "GET", "/notices/wait"))["notices"]
    assert [pin["comment"]["quote"] for pin in notice["pins"]] == [None] + [quote] * 1199
    replies = timed("list 200 that quote", lambda: call(reader, "GET", "/replies?limit=200"))["items"]
    assert [(it["quote"], it["quoted_version"]) for it in replies] == [(quote, 1)] * 200


def main():
    with contextlib.ExitStack() as servers:
        server = servers.enter_context(running(head="cora"))
        cora = log_in("cora")
        ann, bo = join_as(cora, "ann", "scholar"), join("bo")
        path, fragments = timed("place 1,000 pieces", lambda: build_skeleton(cora))
        pin_count = timed("pin the comments", lambda: add_comments(cora, fragments))
        every_id = list(range(1, pin_count + 1))

        region = {"shape": "sphere", "center": point(10**9), "radius": 10**8}
        watches = timed("start 100 watches", lambda: [watch(ann, path, region) for _ in range(100)])
        pin(ann, fragments[0], point(0), status=409)
        assert not timed("find no pins", lambda: call(ann, "GET", f"/watches/{watches[0]}/pins"))["items"]

        watch(bo, path, {"shape": "box", "min": point(-10**9), "max": point(-10**9)})
        with ThreadPoolExecutor() as pool:
            waiting = pool.submit(read_notices, ann, "/notices/wait")
            timed(f"move {pin_count:,} pins into every watch", lambda: place(cora, path, "a0", 10**9, status=200))
            assert timed("tell the waiting watcher", waiting.result) == every_id
        assert not timed("tell a watcher of another region", lambda: read_notices(bo, "/notices"))

        server.kill()
        server.wait()
        server = timed("start again after a kill", lambda: servers.enter_context(running(head="cora")))
        assert timed("read the notices again", lambda: read_notices(ann, "/notices")) == every_id
        check_lists(ann, path, watches[0])
        timed("read those lists in a flood", lambda: check_lists_in_a_flood(ann, path, watches[0]))

        cursor = call(ann, "GET", "/notices")["next"]
        timed("end 100 watches", lambda: [call(ann, "DELETE", f"/watches/{it}", status=204) for it in watches])
        assert not call(ann, "GET", f"/notices?after={cursor}")["notices"]

        shared = share_widely(cora)
        pinned = timed("pin a comment in 1,200 reconstructions", lambda: pin(ann, shared, point(0)))
        check_revisions(cora, ann, bo, pinned["id"])
        check_quotes(cora)
        assert len(timed("list the members", lambda: call(cora, "GET", "/members?limit=200"))["items"]) > 40

        server.terminate()
        assert server.wait(60) == 0, "the server didn't stop cleanly"


if __name__ == "__main__":
    main()
