#!/usr/bin/env python3
"""Quick taps on the picture never zoom the page or select anything, and a pinch still zooms.

A page test can't see styles, selections or the zoom, so this drives Chromium itself. Chromium never
zooms a page like this one for a double tap, so for that it reads what other browsers are told.
"""
import time

from helpers.chromium import check


def faults_of(tab, address):
    tab.resize(390, 844, mobile=True)
    tab.visit(address)

    # "manipulation" allows scrolling and pinching, but no zoom for a double tap.
    bottom = tab.value("document.querySelector('canvas').getBoundingClientRect().bottom")
    for x, y in [(x, y) for x in (30, 195, 360) for y in (30, 320, round(bottom) - 20)]:
        style = f"getComputedStyle(document.elementFromPoint({x}, {y}))"
        for name, wanted in [("touchAction", "manipulation"), ("userSelect", "none")]:
            if (found := tab.value(f"{style}.{name}")) != wanted:
                yield f"at ({x}, {y}), {name} is {found}"

        for count in (1, 2, 3):
            for kind in ("mousePressed", "mouseReleased"):
                tab.call("Input.dispatchMouseEvent",
                         type=kind, x=x, y=y, button="left", clickCount=count)
        if tab.value("getSelection().type") == "Range":
            yield f"quick clicks at ({x}, {y}) selected something"

    tab.call("Emulation.setTouchEmulationEnabled", enabled=True, maxTouchPoints=2)
    for spread in range(20, 140, 10):
        fingers = [{"x": 195 - spread, "y": 500}, {"x": 195 + spread, "y": 500}]
        tab.call("Input.dispatchTouchEvent",
                 type="touchStart" if spread == 20 else "touchMove", touchPoints=fingers)
    tab.call("Input.dispatchTouchEvent", type="touchEnd", touchPoints=[])
    deadline = time.monotonic() + 20
    while tab.value("visualViewport.scale") < 1.5:
        if time.monotonic() > deadline:
            yield "a pinch didn't zoom"
            break
        time.sleep(0.1)


check(faults_of)
