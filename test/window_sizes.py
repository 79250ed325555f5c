#!/usr/bin/env python3
"""Every window from 320 by 320 shows the world's whole height, with her remarks above the hut's room.

A page test can't change the browser's font, or have her say each of her remarks, so this drives
Chromium itself.
"""
import itertools, json, re

from helpers.chromium import check

# These include both sides of each size at which the layout changes, in either font.
WIDTHS = [320, 360, 412, 479, 480, 540, 599, 600, 667, 768, 769, 960, 961, 1087, 1088, 1360, 2560]
HEIGHTS = [320, 340, 360, 390, 415, 416, 479, 480, 481, 519, 520, 560, 599, 600, 601, 680, 800, 1400]

# The top of the hut's room stays below this row, except when the hut tips on a tall heap.
ROOM_ROW = 35

with open("site/src/sim/witch.stet") as source:
    REMARKS = re.findall(r'"(.+?)"', source.read())

# The bubble is sent as high as it will go, at each side.
MEASURE = """{
  const box = element => element.getBoundingClientRect().toJSON();
  const canvas = document.querySelector("canvas"), bubble = document.createElement("p");
  bubble.className = "bubble";
  canvas.after(bubble);
  const bubbles = %s.flatMap(words => [-5000, 5000].map(x => {
    bubble.textContent = words;
    bubble.style = `--x: ${x}px; --y: -5000px`;
    return {...box(bubble), tail: parseFloat(getComputedStyle(bubble, "::after").borderTopWidth)};
  }));
  bubble.remove();
  JSON.stringify({
    picture: box(canvas),
    parts: [...document.querySelectorAll(".hint, .dials label, .send, .tally div")].map(box),
    bubbles,
    font: getComputedStyle(document.documentElement).fontSize,
    page: [document.documentElement.scrollWidth, document.documentElement.scrollHeight],
  });
}""" % json.dumps(REMARKS)


def is_inside(box, outer):
    return (all(box[side] > outer[side] - 0.5 for side in ("left", "top"))
            and all(box[side] < outer[side] + 0.5 for side in ("right", "bottom")))


def overlap(a, b):
    return (min(a["right"], b["right"]) - max(a["left"], b["left"]) > 0.5
            and min(a["bottom"], b["bottom"]) - max(a["top"], b["top"]) > 0.5)


def faults_in(seen, width, height, may_scroll):
    picture = seen["picture"]
    if picture["width"] > 2 * picture["height"] + 1:
        yield "the picture loses the top of the world"
    if not is_inside(picture, {"left": 0, "top": 0, "right": width, "bottom": height}):
        yield "the picture isn't all in the window"
    if seen["page"][0] > width or (seen["page"][1] > height and not may_scroll):
        yield "the page scrolls"
    if any(overlap(a, b) for a, b in itertools.combinations([picture] + seen["parts"], 2)):
        yield "parts of the page overlap"
    if not all(is_inside(bubble, picture) for bubble in seen["bubbles"]):
        yield "a remark is cut off"

    # The world is 240 grains high, and a picture shows from 190 to 480 across.
    grain = max(min(picture["height"] / 240, picture["width"] / 190), picture["width"] / 480)
    lowest = max(bubble["bottom"] + bubble["tail"] for bubble in seen["bubbles"])
    if (row := 240 - (picture["bottom"] - lowest) / grain) > ROOM_ROW:
        yield f"a remark can't rise above row {row:.0f}"


def faults_of(tab, address):
    assert "Not the beans!" in REMARKS
    tab.visit(address)
    for font in (16, 20):
        tab.call("Page.setFontSizes", fontSizes={"standard": font})
        for width, height in itertools.product(WIDTHS, HEIGHTS):
            tab.resize(width, height)
            seen = json.loads(tab.value(MEASURE))
            assert seen["font"] == f"{font}px", seen["font"]
            for fault in faults_in(seen, width, height, may_scroll=font > 16):
                yield f"at {width} by {height} with a font of {font}, {fault}"


check(faults_of)
