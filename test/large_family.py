#!/usr/bin/env python3
"""Builds a family of 600 on the built server, and then branches of extreme shapes. It checks who is
in a circle of each, and that no call is slow.

Signing in is slow on purpose, so only the ends of one branch have accounts. The rest are in memory,
and the organizer confirms the ties that their keeper proposes.
"""
import http.client
import json
import os
import re
import subprocess
import time
import uuid

PORT = int(os.environ["PORT"])
PASSWORD = "a-long-password"
COUPLES = 300
CHILDREN_EACH = 3
MOST_SECONDS = 2
BRANCH_SIZE = 1024
BLANK = {"email": "", "phone": "", "address": ""}

# Each gives the parents of the person who has that number, in a branch that descends from 0.
SHAPES = {
    "one long line": lambda child: [child - 1],
    "many ways up to each elder": lambda child: range(max(child - 2, 0), child),
    "one parent of everyone": lambda child: [0],
}


class Client:
    def __init__(self, email=None):
        self.cookie = ""
        if email:
            self.call("account/sign_in", email=email, password=PASSWORD)
            self.id = self.call("account/me")["id"]

    def call(self, route, **arguments):
        connection = http.client.HTTPConnection("127.0.0.1", PORT, timeout=30)
        headers = {
            "content-type": "application/json",
            "cookie": self.cookie,
            "idempotency-key": str(uuid.uuid4()),
            "origin": f"http://127.0.0.1:{PORT}",
        }
        started = time.monotonic()
        connection.request("POST", f"/_calls/{route}", json.dumps(arguments), headers)
        reply = connection.getresponse()
        body = reply.read()
        assert reply.status < 300, (route, reply.status, body)
        seconds = time.monotonic() - started
        assert seconds < MOST_SECONDS, f"{route} took {seconds:.1f} s"
        self.cookie = (reply.getheader("set-cookie") or self.cookie).split(";")[0]
        connection.close()
        return json.loads(body) if body else None

    def confirm_all(self):
        for request in self.call("ties/mine")["requests"]:
            if request["may_confirm"]:
                self.call("ties/confirm", seen=request["tie"])


def wait_for(find):
    for _ in range(300):
        if found := find():
            return found
        time.sleep(0.1)
    raise TimeoutError(open("server.log").read()[-2000:])


def is_serving():
    try:
        http.client.HTTPConnection("127.0.0.1", PORT).connect()
        return True
    except OSError:
        return False


def invited(organizer, name):
    def codes():
        return re.findall(r"/reset#([\w-]+)", open("server.log").read())

    count = len(codes())
    organizer.call("membership/invite", name=name, email=f"{name}@example.com")
    code = wait_for(lambda: codes()[count:])[0]
    Client().call("reset/set_password", code=code, password=PASSWORD)
    return Client(f"{name}@example.com")


def build_family(keeper, witness):
    """Returns the ids of the descendants. Each has a partner, and all but the first have parents."""
    couples = []
    for number in range(COUPLES):
        couple = [
            keeper.call("people/remember", profile={"name": f"{kind} {number}", "caption": ""})
            for kind in ["Descendant", "In-law"]
        ]
        keeper.call("ties/propose", from_id=couple[0], relation="partner", other_id=couple[1])
        for parent in couples[(number - 1) // CHILDREN_EACH] if number else []:
            keeper.call("ties/propose", from_id=parent, relation="child", other_id=couple[0])
        couples.append(couple)
    witness.confirm_all()
    return [couple[0] for couple in couples]


def check_family(organizer, ann, bo, cy):
    descendants = build_family(ann, organizer)

    # Number 299 descends from 0 by way of 99, 32, 10 and 3, and number 298 is their sibling.
    # Bo is then the living family of them all.
    for child, parent, witness in [(bo, descendants[299], organizer), (cy, descendants[298], bo)]:
        child.call("ties/propose", from_id=child.id, relation="parent", other_id=parent)
        witness.confirm_all()
    ann.call("sharing/update_card", change={"was": BLANK, "now": {**BLANK, "phone": "555 0100"}})
    group = {"scope": {"descendants": descendants[0]}, "with_partners": True}
    ann.call("sharing/add_circle", circle={"group": group, "details": ["phone"]})

    entries = {entry["person"]["name"]: entry for entry in bo.call("directory/list")}
    assert entries["ann"]["card"]["phone"] == "555 0100", entries
    assert entries["cy"]["relation"] == "first cousin", entries
    assert len(bo.call("diagram/around", center_id=None, span="whole")["members"]) == COUPLES * 2 + 2
    open_screens(organizer, ann, bo)


def open_screens(organizer, owner, reader):
    reader.call("directory/list")
    reader.call("directory/one", id=owner.id)
    reader.call("diagram/around", center_id=None, span="whole")
    owner.call("sharing/mine")
    organizer.call("corrections/all_ties")


def build_branch(organizer, builder, heir, parents_of, route):
    """Returns the ids of a branch whose last person is the heir's parent."""
    profiles = [{"name": f"Elder {number}", "caption": ""} for number in range(BRANCH_SIZE)]
    ids = [builder.call(route, profile=profile) for profile in profiles]
    for child in range(1, BRANCH_SIZE):
        for parent in parents_of(child):
            builder.call("ties/propose", from_id=ids[parent], relation="child", other_id=ids[child])

    # Short pieces are joined into longer ones, so the slowest calls come last.
    turns = {id: number & -number for number, id in enumerate(ids)}
    ties = [request["tie"] for request in organizer.call("ties/mine")["requests"]]
    for tie in sorted(ties, key=lambda tie: turns[tie["second"]["id"]]):
        organizer.call("ties/confirm", seen=tie)

    heir.call("ties/propose", from_id=heir.id, relation="parent", other_id=ids[-1])
    builder.confirm_all()
    return ids


def check_branch(organizer, keeper, heir, parents_of):
    """Builds a branch in memory, shares with it, and cuts it off."""
    ids = build_branch(organizer, keeper, heir, parents_of, "people/remember")
    group = {"scope": {"descendants": ids[0]}, "with_partners": True}
    keeper.call("sharing/add_circle", circle={"group": group, "details": ["phone"]})
    assert [it["id"] for it in keeper.call("sharing/preview", group=group)] == [heir.id]
    open_screens(organizer, keeper, heir)
    [tie] = heir.call("ties/mine")["ties"]
    organizer.call("corrections/remove_tie", seen=tie, reason="A mistake")
    return ids


def check_passing(organizer, keeper, heir, stranger, ids):
    """Has a request for everyone in a branch pass to its heir, and back."""

    def counts():
        return [client.call("account/me")["requests"] for client in [keeper, heir]]

    for id in ids:
        stranger.call("ties/propose", from_id=stranger.id, relation="parent", other_id=id)
    heir.call("ties/propose", from_id=heir.id, relation="parent", other_id=ids[-1])
    [request] = heir.call("ties/mine")["requests"]
    keeper.call("ties/confirm", seen=request["tie"])
    assert counts() == [0, BRANCH_SIZE] and len(heir.call("ties/mine")["requests"]) == BRANCH_SIZE
    organizer.call("corrections/remove_tie", seen=request["tie"], reason="A mistake")
    assert counts() == [BRANCH_SIZE, 0]


def check():
    organizer = Client("organizer@example.com")
    ann, bo, cy, di = [invited(organizer, name) for name in ["ann", "bo", "cy", "di"]]
    check_family(organizer, ann, bo, cy)
    for parents_of in SHAPES.values():
        ids = check_branch(organizer, ann, di, parents_of)
    check_passing(organizer, ann, di, cy, ids)


def serve(check):
    settings = {"ADMIN_EMAIL": "organizer@example.com", "ADMIN_PASSWORD": PASSWORD, "SMTP": "log"}
    with open("server.log", "w") as log:
        environment = {**os.environ, **settings}
        server = subprocess.Popen([os.environ["PROGRAM"]], env=environment, stdout=log, stderr=log)
    try:
        wait_for(is_serving)
        check()
    finally:
        server.terminate()
        server.wait()


if __name__ == "__main__":
    serve(check)
