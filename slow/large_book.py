#!/usr/bin/env python3
"""Checks that a large book's guests are all reminded in time and just once, while saves go on.

Run `stet build` first. This takes a quarter of an hour, most of it to see that nobody is mailed again.
"""
import concurrent.futures, re, threading, time
from served import Manager, day, server

SAILINGS, WEDDINGS, GUESTS_EACH, CHANGES_EACH = 50, 500, 8, 12
MAILED_WITHIN, QUIET_FOR, SLOWEST_SECONDS = 300, 600, 1.0


def fill(manager):
    for week in range(SAILINGS):
        manager.call("sailings/add", sailing={
            "boat": "Trader", "arrives_on": day(10 + 7 * week), "closes_on": day(8 + 7 * week),
            "closes_at": "12:00:00", "carries": ["flowers"]})

    for i in range(WEDDINGS):
        wedding_id = manager.call("weddings/add", wedding={"couple": "A & B", "day": day(20 + i)})
        for guest in range(GUESTS_EACH):
            manager.call("family/add", wedding_id=wedding_id, name=f"Guest-{i}-{guest}",
                         email=f"guest-{i}-{guest}@example.com",
                         guest={"place": "relative", "relation": ""})
        family = manager.call("family/list", wedding_id=wedding_id)
        for _ in range(CHANGES_EACH):
            manager.call("changes/enter", wedding_id=wedding_id, request={
                "title": "Orchids", "notes": "", "cost": 300,
                "need": {"cargo": "flowers", "needed_by": day(19 + i)},
                "payers": [{"id": it["id"], "parts": 1} for it in family]})


def keep_saving(manager, is_done):
    while not is_done.wait(0.2):
        manager.call("weddings/add", wedding={"couple": "C & D", "day": day(20)})


def letters(log):
    """Lists whom each reminder was for, and how many changes it told of."""
    return [(re.match(r"[^,]*", text)[0], text.count("Please approve"))
            for text in log.read_text(errors="replace").split("Bula ")[1:]]


def told_of_all(log):
    return {name for name, count in letters(log) if count == CHANGES_EACH}


def check(manager, saver, log):
    fill(manager)
    filled_at = time.monotonic()
    while len(told_of_all(log)) < WEDDINGS * GUESTS_EACH:
        assert time.monotonic() - filled_at < MAILED_WITHIN, (len(told_of_all(log)), saver.slowest)
        time.sleep(1)
    print(f"Everyone was told {time.monotonic() - filled_at:.0f} s after the last entry.")

    sent = len(letters(log))
    time.sleep(QUIET_FOR)
    assert len(letters(log)) == sent
    print(f"The slowest save took {saver.slowest[0]:.2f} s.")
    assert saver.slowest[0] < SLOWEST_SECONDS


with server() as (port, log), concurrent.futures.ThreadPoolExecutor() as pool:
    saver, is_done = Manager(port), threading.Event()
    saving = pool.submit(keep_saving, saver, is_done)
    try:
        check(Manager(port), saver, log)
    finally:
        is_done.set()
    saving.result()
