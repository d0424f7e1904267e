#!/usr/bin/env python3
"""Runs the built server on folders that earlier versions saved.

data/before_stamps.tar.gz has two, which commit 9155a18 wrote, without the files that only reserve
room. In both, the curator cora has placed a jaw at (0, 0, 0), rex is a researcher, and the scholar
ann watches a sphere around the jaw. Ann then pinned "A" in `kept`. After a restore, she pinned "Z"
in its place in `forked`. Her cursor in each was 1.

data/before_corrections.tar.gz has `uncorrected`, which commit a62d4dd wrote. The jaw is in two
reconstructions, and the visitor vic watches it in both. Ann pinned "left", the scholar bob marked it
as read, and Vic's notices then ended at VICS_CURSOR.

data/before_quotes.tar.gz has `unquoted`, which commit 4d8edfe wrote. Vic watches the jaw in one
reconstruction. Ann pinned "Left jaw.", and Bob answered it. She marked that as read, and corrected
hers to "Right jaw.". Vic's notices then ended at VICS_UNQUOTED_CURSOR.

data/before_watch_stamps.tar.gz has two, which commit 842c468 wrote. In `earlier`, Vic and Ann watched
the jaw, Ann pinned "1", Vic's notices ended at VICS_EARLIER_CURSOR, and Cora made Bob a curator.
`later` goes on from there: Ann ended her watch, and Bob started one.
"""
import pathlib
import shutil
import tarfile

from harness import call, join, log_in, pin, point, running

VICS_CURSOR = "2_06647dd0cf2d4095129e58efa565d0e8"
VICS_UNQUOTED_CURSOR = "3_066480f90926f1d847000667e645da7b"
VICS_EARLIER_CURSOR = "1_06648329e5cb7851488b31393b09a891"


def restore(folder):
    shutil.rmtree("data", ignore_errors=True)
    shutil.copytree(folder, "data")


def pin_on_jaw(member, text, status=201):
    [jaw] = call(member, "GET", "/fragments")["items"]
    pin(member, jaw["id"], point(0), text, status)


def fetch(member, after):
    """Returns the texts of the comments in a batch, and its `next`."""
    batch = call(member, "GET", f"/notices?after={after}")
    pins = [pin for notice in batch["notices"] for pin in notice["pins"]]
    return "".join(pin["comment"]["text"] for pin in pins), batch["next"]


def unpack(name):
    with tarfile.open(pathlib.Path(__file__).parent / "data" / name) as folders:
        folders.extractall()


def check_before_stamps():
    unpack("before_stamps.tar.gz")
    restore("kept")
    with running():
        cora, ann, bo = log_in("cora"), log_in("ann"), join("bo")
        roles = [(it["name"], it["role"]) for it in call(cora, "GET", "/members")["items"]]
        assert roles == [("cora", "curator"), ("ann", "scholar"), ("rex", "researcher"), ("bo", "visitor")]
        assert call(bo, "GET", "/comments/1")["author_id"] == ann["id"]
        assert call(bo, "GET", "/reconstructions")["items"][0]["author_id"] == cora["id"]

        texts, after_a = fetch(ann, 1)
        assert texts == ""
        pin_on_jaw(bo, "X", status=403)
        pin_on_jaw(ann, "B")
        assert fetch(ann, 1)[0] == "B"

    with running():
        assert fetch(ann, after_a)[0] == "B"

    # This has as many old movements, so accepting her cursor would skip Z.
    restore("forked")
    with running():
        ann = log_in("ann")
        assert call(ann, "GET", f"/notices?after={after_a}", status=400)["error"] == "bad_cursor"
        assert fetch(ann, 0)[0] == "Z"


def causes(member, after):
    batch = call(member, "GET", f"/notices?after={after}")
    return [notice["cause"] for notice in batch["notices"]], batch["next"]


def check_before_corrections():
    unpack("before_corrections.tar.gz")
    restore("uncorrected")
    with running():
        ann, bob, vic = log_in("ann"), log_in("bob"), log_in("vic")
        comment = call(bob, "GET", "/comments/1")
        assert (comment["version"], comment["reply_to"], comment["withdrawn_by"]) == (1, None, None)
        assert comment["is_read"] and not call(vic, "GET", "/comments/1")["is_read"]
        only = {"version": 1, "text": "left", "written_at": comment["posted_at"]}
        assert call(bob, "GET", "/comments/1/versions")["items"] == [only]

    shutil.copytree("data", "backup")
    with running():
        assert call(bob, "GET", "/comments/1")["is_read"]
        call(ann, "PATCH", "/comments/1", {"text": "right"})
        assert not call(bob, "GET", "/comments/1")["is_read"]
        told, new_cursor = causes(vic, VICS_CURSOR)
        assert told == ["corrected", "corrected"]

    restore("backup")
    with running():
        call(ann, "DELETE", "/comments/1", status=204)
        assert call(vic, "GET", f"/notices?after={new_cursor}", status=400)["error"] == "bad_cursor"
        assert causes(vic, VICS_CURSOR)[0] == ["withdrawn", "withdrawn"]


def quoted(comment):
    return comment["quote"], comment["quoted_version"]


def check_before_quotes():
    unpack("before_quotes.tar.gz")
    restore("unquoted")
    with running():
        ann, bob, vic = log_in("ann"), log_in("bob"), log_in("vic")
        old = call(ann, "GET", "/comments/2")
        assert old["reply_to"] == 1 and quoted(old) == (None, None) and old["is_read"]
        new = call(bob, "POST", "/comments/1/replies", {"text": "So it is."}, status=201)
        assert new["id"] == 3 and quoted(new) == ("Right jaw.", 2)
        [notice] = call(vic, "GET", f"/notices?after={VICS_UNQUOTED_CURSOR}")["notices"]
        assert notice["cause"] == "pinned" and [pin["comment"]["id"] for pin in notice["pins"]] == [3]

        # An old reply gains no quote by being corrected, but it can be quoted.
        assert quoted(call(bob, "PATCH", "/comments/2", {"text": "I agreed."})) == (None, None)
        assert quoted(call(ann, "POST", "/comments/2/replies", {"text": "Yes."}, status=201)) == ("I agreed.", 2)


def expect_refused(member, after):
    for route in ["/notices", "/notices/wait"]:
        assert call(member, "GET", f"{route}?after={after}", status=400)["error"] == "bad_cursor"


def check_before_watch_stamps():
    unpack("before_watch_stamps.tar.gz")
    restore("later")
    with running():
        cursors = {name: fetch(log_in(name), 0)[1] for name in ["ann", "bob", "vic"]}
        ann, vic = log_in("ann"), log_in("vic")
        pin_on_jaw(ann, "2")
        assert fetch(vic, VICS_EARLIER_CURSOR)[0] == "2"

    shutil.copytree("data", "upgraded")
    with running():
        [watch] = call(vic, "GET", "/watches")["items"]
        call(vic, "DELETE", f"/watches/{watch['id']}", status=204)
        _, after_ending = fetch(vic, cursors["vic"])

    restore("upgraded")
    with running():
        expect_refused(vic, after_ending)
        assert fetch(vic, cursors["vic"])[0] == "2"

    # This loses what Ann and Bob did under the earlier version, and nothing of Vic's.
    restore("earlier")
    with running():
        ann, bob, vic = log_in("ann"), log_in("bob"), log_in("vic")
        expect_refused(ann, cursors["ann"])
        expect_refused(bob, cursors["bob"])
        assert fetch(vic, cursors["vic"])[0] == ""

        [watch] = call(ann, "GET", "/watches")["items"]
        call(ann, "DELETE", f"/watches/{watch['id']}", status=204)
        expect_refused(ann, cursors["ann"])


def check_before_a_head():
    unpack("before_watch_stamps.tar.gz")
    restore("later")
    with running():
        cora, path = log_in("cora"), f"/members/{log_in('bob')['id']}/role"
        call(cora, "PUT", path, {"role": "scholar"}, status=403)

    with running(head="cora"):
        call(cora, "PUT", path, {"role": "scholar"}, status=204)
        roles = [it["role"] for it in call(cora, "GET", "/members")["items"]]
        assert roles == ["curator", "scholar", "scholar", "visitor"]


check_before_stamps()
check_before_corrections()
check_before_quotes()
check_before_watch_stamps()
check_before_a_head()
