#!/usr/bin/env python3
"""Has each of a long line of offline relatives share with their descendants, on the built server.
Then one dies, one gets an account, and the rest have an address care of a helper who has many
circles. It checks who sees what, and that no call is slow.
"""
import re
import sys

sys.dont_write_bytecode = True

from large_family import BLANK, BRANCH_SIZE, PASSWORD, SHAPES, Client
from large_family import build_branch, invited, open_screens, serve, wait_for


def joined(name):
    def codes():
        return re.findall(r'"Your code to join"\n.*mail: +([\w-]+)', open("server.log").read())

    details = {"name": name, "email": f"{name}@example.com", "password": PASSWORD}
    Client().call("account/join", **details, code=None)
    Client().call("account/join", **details, code=wait_for(codes)[-1])
    return Client(details["email"])


def check():
    organizer = Client("organizer@example.com")
    helper, heir = [invited(organizer, name) for name in ["ann", "bo"]]
    ids = build_branch(organizer, helper, heir, SHAPES["one long line"], "people/add_offline")
    card = {"was": BLANK, "now": {**BLANK, "phone": "555 0199"}}
    for id in ids:
        group = {"scope": {"descendants": id}, "with_partners": True}
        helper.call("sharing/update_card", change=card, for_id=id)
        helper.call("sharing/add_circle", circle={"group": group, "details": ["phone"]}, for_id=id)
        helper.call("sharing/set_blocked", id=id, is_blocked=True)

    def count_phones(reader):
        return sum(entry["card"] == card["now"] for entry in reader.call("directory/list"))

    assert [count_phones(heir), count_phones(organizer)] == [BRANCH_SIZE, 0]
    assert len(helper.call("sharing/advance_blocks", id=ids[0])) == BRANCH_SIZE - 1
    assert helper.call("sharing/mine", for_id=ids[-1])["circles"][0]["size"] == 1
    helper.call("ties/mine")
    open_screens(organizer, helper, heir)

    people = {person["id"]: person for person in helper.call("people/everyone")}
    helper.call("people/record_death", seen=people[ids[0]])
    middle = ids[BRANCH_SIZE // 2]
    helper.call("places/name_address", id=middle, change={"was": "", "now": "elder@example.com"})
    newcomer = joined("elder")
    [place] = [place for it in organizer.call("membership/list") for place in it["places"]]
    organizer.call("places/let_in_as", account_id=newcomer.id, seen=place["person"])
    assert count_phones(heir) == BRANCH_SIZE - 2

    # The helper had blocked them in advance.
    assert count_phones(newcomer) == 0
    helper.call("sharing/set_blocked", id=middle, is_blocked=False)
    assert count_phones(newcomer) == BRANCH_SIZE // 2 - 1
    check_care_of(helper, heir, [id for id in ids[1:] if id != middle])


def check_care_of(helper, heir, ids):
    address = "x" * 300
    helper.call("sharing/update_card", change={"was": BLANK, "now": {**BLANK, "address": address}})
    for id in ids:
        group = {"scope": {"descendants": id}, "with_partners": True}
        helper.call("sharing/set_detail", group=group, detail="address", is_shared=True, for_id=id)
        helper.call("sharing/add_circle", circle={"group": group, "details": ["address"]})

    entries = [entry for entry in heir.call("directory/list") if entry["care_of"]]
    assert sorted(entry["id"] for entry in entries) == sorted(ids)
    entries.append(heir.call("directory/one", id=ids[0])["entry"])
    card = {**BLANK, "phone": "555 0199", "address": address}
    assert all(entry["card"] == card and entry["care_of"] == ["address"] for entry in entries)


serve(check)
