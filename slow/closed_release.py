#!/usr/bin/env python3
"""Follows "Putting it online" in a fresh copy, with open joining off, and then uses that release."""
import pathlib
import shutil
import socket
import subprocess
import sys
import tempfile

PROJECT = pathlib.Path(__file__).resolve().parent.parent
sys.path.insert(0, str(PROJECT / "test"))
from built_server import Refused, first_readings, serving


def release(copy):
    for name in subprocess.check_output(["git", "ls-files"], cwd=PROJECT, text=True).splitlines():
        (copy / name).parent.mkdir(parents=True, exist_ok=True)
        shutil.copy(PROJECT / name, copy / name)

    joining = copy / "share/joining.stet"
    joining.write_text(joining.read_text().replace("anyone_may_join = true", "anyone_may_join = false"))
    subprocess.run(["stet", "release", "--verify", "--target", "x86_64-linux-gnu"], cwd=copy, check=True)
    subprocess.run(["stet", "test", "--scripts"], cwd=copy, check=True)


def use(server):
    try:
        server.joined("mal")
        raise SystemExit("a visitor joined")
    except Refused as refusal:
        assert "You need an invitation to join." in str(refusal)

    ann, bo = server.invited("Ann"), server.invited("Bo")
    texts, reviewers = ["Go by train.", "Keep receipts."], ["bo@example.com"]
    id = ann.call("documents/create", title="Travel", text="\n\n".join(texts), reviewers=reviewers)
    bo.call("verdicts/approve_all", id=id, seen=first_readings(texts))
    edition = dict(title="Travel", wordings=[dict(text=text) for text in texts], reviewers=reviewers)
    ann.call("acceptance/accept", id=id, seen=edition)
    assert bo.call("overview/show", id=id)["stage"] == "accepted"


def free_port():
    with socket.create_server(("127.0.0.1", 0)) as listener:
        return listener.getsockname()[1]


with tempfile.TemporaryDirectory() as folder:
    release(pathlib.Path(folder))
    with serving(f"{folder}/out/main", free_port()) as server:
        use(server)

print("The closed release refused a visitor, and two invited people had a document accepted.")
