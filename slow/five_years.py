#!/usr/bin/env python3
"""Fills the built server with five busy years, and times it through one sweep for reminders.

Run `stet build` first. This takes up to five minutes, since it waits for the sweep.
"""
import time
from served import ADMIN, Manager, day, server

SAILINGS, WEDDINGS, GUESTS_EACH = 1500, 500, 8
WEDDINGS_TO_COME, CHANGES_EACH, PAYERS_EACH = 50, 8, 4
CHANGES_ON_ONE_CHARTER = 200
SWEEP_SECONDS, SLOWEST_SECONDS = 240, 1.0


def fill(manager):
    # A sailing can't be added in the past, so these are all to come, which is the harder case.
    for i in range(SAILINGS):
        manager.call("sailings/add", sailing={
            "boat": "Trader", "arrives_on": day(3 + i), "closes_on": day(2 + i),
            "closes_at": "12:00:00", "carries": ["flowers"]})

    for i in range(WEDDINGS):
        wedding_id = manager.call("weddings/add", wedding={"couple": "A & B", "day": day(20 + i)})
        for guest in range(GUESTS_EACH):
            manager.call("family/add", wedding_id=wedding_id, name="Guest",
                         email=f"guest-{i}-{guest}@example.com",
                         guest={"place": "relative", "relation": ""})
        if i >= WEDDINGS - WEDDINGS_TO_COME:
            family = manager.call("family/list", wedding_id=wedding_id)
            for _ in range(CHANGES_EACH):
                manager.call("changes/enter", wedding_id=wedding_id, request={
                    "title": "Orchids", "notes": "", "cost": 300,
                    "need": {"cargo": "flowers", "needed_by": day(19 + i)},
                    "payers": [{"id": it["id"], "parts": 1} for it in family[:PAYERS_EACH]]})


def share_a_charter(manager):
    # No sailing carries food. The manager pays, so as to be able to approve.
    wedding_id = manager.call("weddings/add", wedding={"couple": "E & F", "day": day(20)})
    manager.call("family/add", wedding_id=wedding_id, name="Admin", email=ADMIN["email"],
                 guest={"place": "relative", "relation": ""})
    payer = {"id": manager.call("family/list", wedding_id=wedding_id)[0]["id"], "parts": 1}
    ids = [manager.call("changes/enter", wedding_id=wedding_id, request={
        "title": "Kava", "notes": "", "cost": cost, "payers": [payer],
        "need": {"cargo": "food", "needed_by": day(19)}}) for cost in range(CHANGES_ON_ONE_CHARTER)]
    charter_id = manager.call("shared_charters/make", wedding_id=wedding_id,
                              plan={"day": day(19), "change_ids": ids})
    for change in manager.call("shared_charters/one", id=charter_id):
        manager.call("answers/approve", seen=change["ask"])
    for decision in ["place", "take_back"]:
        aboard = manager.call("shared_charters/one", id=charter_id)
        manager.call(f"shared_charters/{decision}", id=charter_id,
                     seen=[change["terms"] for change in aboard])
    return wedding_id


def move_wedding(manager, wedding_id, days_ahead):
    was = manager.call("weddings/one", id=wedding_id)["wedding"]
    book = manager.call("changes/list", wedding_id=wedding_id)
    manager.call("weddings/update", id=wedding_id,
                 change={"was": was, "now": was | {"day": day(days_ahead)}},
                 changes_to_move={change["id"]: change["terms"]["revision"] for change in book})
    return manager.call("changes/list", wedding_id=wedding_id)


def check(port, log):
    manager = Manager(port)
    fill(manager)
    wedding_id = share_a_charter(manager)
    # A day later they all stay on the boat, and two days earlier than that they all drop off.
    assert all(change["terms"].get("berth") for change in move_wedding(manager, wedding_id, 21))
    assert not any(change["terms"].get("berth") for change in move_wedding(manager, wedding_id, 19))
    for query in ["home/open_changes", "home/my_bills", "absentees/list", "sailings/list",
                  "chartered/list", "weddings/list", "people/list"]:
        manager.call(query)

    # Saves go on through a whole sweep.
    end = time.time() + SWEEP_SECONDS - time.time() % SWEEP_SECONDS + 30
    while time.time() < end:
        manager.call("weddings/add", wedding={"couple": "C & D", "day": day(20)})
        time.sleep(0.1)

    seconds, export = manager.slowest
    print(f"The slowest call was {export}, at {seconds:.2f} s.")
    assert seconds < SLOWEST_SECONDS
    assert log.read_text().count("Bula Guest") >= WEDDINGS_TO_COME * PAYERS_EACH


with server() as (port, log):
    check(port, log)
