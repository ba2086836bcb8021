#!/usr/bin/env python3
"""Draws a large city with the built program, and checks the SVG that it writes."""
import heapq
import math
import os
import random
import subprocess
from collections import defaultdict
from xml.etree import ElementTree

SIDE = 150
DESTINATIONS = 2000
HOME = (SIDE // 2, SIDE // 2)
CELL = 50

rng = random.Random(1)
trips = defaultdict(list)  # Each walk, and each whole ride with its one wait.


def name(place):
    return "P%d&%d" % place


def add_chain(keyword, places, longest, wait):
    minutes = [rng.randint(1, longest) for _ in places[1:]]
    for first in range(len(places)):
        total = wait
        for last in range(first + 1, len(places)):
            total += minutes[last - 1]
            trips[places[first]].append((places[last], total))
            trips[places[last]].append((places[first], total))
    links = "".join(f" -{m}- {name(place)}" for m, place in zip(minutes, places[1:]))
    rows.append(f"{keyword} {name(places[0])}{links}")


def least_times(home):
    times, queue = {}, [(0, home)]
    while queue:
        time, place = heapq.heappop(queue)
        if place not in times:
            times[place] = time
            for to, minutes in trips[place]:
                if to not in times:
                    heapq.heappush(queue, (time + minutes, to))
    return times


rows = [f"home {name(HOME)}"]
for a in range(SIDE):
    for across, street in enumerate([[(a, b) for b in range(SIDE)], [(b, a) for b in range(SIDE)]]):
        for b in range(1, SIDE):
            add_chain("walk", street[b - 1 : b + 1], 12, 0)
        if a % 6 == 0:
            wait = rng.randint(0, 9)
            rows += [f"line Bus {a}/{across}", f"wait {wait}"]
            add_chain("stops", street[::2], 4, wait)
goals = rng.sample(sorted(trips), DESTINATIONS)
rows += [f"destination {name(goal)}" for goal in goals]


def run(file_rows, *options):
    text = "\n".join(file_rows).encode()
    return subprocess.run([os.environ["PROGRAM"], "-", *options], input=text, capture_output=True)


drawn = run(rows)
drawn.check_returncode()
output = drawn.stdout

# Declaring every place changes nothing, and declaring too few reports each of the others, once.
places = sorted(trips)
declared = run([f"place {name(place).lower()}" for place in reversed(places)] + rows)
assert (declared.returncode, declared.stdout) == (0, output), declared.stderr
refused = run(rows + [f"place {name(HOME)}"])
assert (refused.returncode, refused.stdout) == (1, b"")
reported = [line.split()[3] for line in refused.stderr.decode().splitlines()]
assert sorted(reported) == sorted(name(place) for place in set(places) - {HOME, *goals})


def of_class(group, *kinds):
    return [element for element in group if element.get("class") in kinds]


def numbers(element, *attributes):
    return [float(element.get(attribute)) for attribute in attributes]


# Each label has the least time, and each dot is that far out by the scale of the rings' labels.
def check_destinations(diagram, labels, expected):
    names, written = of_class(labels, "destination-text"), of_class(labels, "minutes-text")
    assert len(names) == len(expected)
    assert {a.text: b.text for a, b in zip(names, written)} == {
        place: f"{minutes} min" for place, minutes in expected.items()
    }

    outer_minutes = int(of_class(labels, "ring-text")[-1].text.split()[0])
    scale = float(of_class(diagram, "ring")[0].get("r")) / outer_minutes
    dots = of_class(diagram, "destination")
    assert len(dots) == len(expected)
    for dot in dots:
        heading, *legs = dot[0].text.split("\n")
        minutes = expected[heading.split(":")[0]]
        assert sum(int(leg.split()[0]) for leg in legs) == minutes, dot[0].text
        assert abs(math.hypot(*numbers(dot, "cx", "cy")) - minutes * scale) < 0.2, heading
    return scale


# No branch runs through any text.
def check_text_is_clear(diagram, labels):
    boxes = defaultdict(list)
    for text in labels.findall("{*}text"):
        x, y, width, size = numbers(text, "x", "y", "textLength", "font-size")
        box = (x - 3.5, y - size * 0.9 - 3.5, x + width + 3.5, y + size * 0.25 + 3.5, text.text)
        for column in range(int(box[0] // CELL), int(box[2] // CELL) + 1):
            for row in range(int(box[1] // CELL), int(box[3] // CELL) + 1):
                boxes[column, row].append(box)

    for branch in of_class(diagram, "walk", "wait", "ride"):
        points = [complex(*map(float, point.split(","))) for point in branch.get("points").split()]
        for start, end in zip(points, points[1:]):
            count = 1 + int(abs(end - start) / 10)
            for step in range(count + 1):
                point = start + (end - start) * step / count
                x, y = point.real, point.imag
                for left, top, right, bottom, words in boxes.get((x // CELL, y // CELL), ()):
                    assert not (left < x < right and top < y < bottom), words


times = least_times(HOME)
expected = {name(goal): times[goal] for goal in goals}
diagram, _, labels = ElementTree.fromstring(output).findall("{*}g")
assert len(expected) == DESTINATIONS
check_destinations(diagram, labels, expected)
check_text_is_clear(diagram, labels)

# A close-up shares out the same destinations, and has a sign for each of the list's groups.
journeys = run(rows, "--list").stdout.decode().strip().split("\n\n")
for rim in [30, 120]:
    page = run(rows, "--close-up", str(rim)).stdout
    close_up, overview, _, _ = ElementTree.fromstring(page).findall("{*}g")
    near = {place: minutes for place, minutes in expected.items() if minutes <= rim}
    far = {place: minutes for place, minutes in expected.items() if minutes > rim}
    scale = check_destinations(close_up, close_up, near)
    check_destinations(overview, overview, far)
    for panel in close_up, overview:
        check_text_is_clear(panel, panel)

    signs = [row.text for row in of_class(close_up, "sign-text")]
    assert sum(1 + int(sign.split()[3]) if " and " in sign else 1 for sign in signs) == len(far)
    assert len(of_class(close_up, "arrowhead")) == len(signs)
    for branch in of_class(close_up, "walk", "wait", "ride"):
        end = branch.get("points").split()[-1]
        assert math.hypot(*map(float, end.split(","))) < rim * scale + 0.2

    # Every stop has a name, unless it's at a dot.
    dots = {tuple(numbers(dot, "cx", "cy")) for dot in of_class(close_up, "destination")}
    stops = [tuple(numbers(stop, "cx", "cy")) for stop in of_class(close_up, "used", "transfer")]
    named = [row for row in of_class(close_up, "stop-text") if row.text != name(HOME)]
    assert len(named) == sum(stop not in dots for stop in stops)

    listed = run(rows, "--close-up", str(rim), "--list").stdout.decode().strip().split("\n\n")
    headings = [f"== {heading} ==" for heading in [f"Within {rim} min", *signs]]
    assert sorted(listed) == sorted(journeys + headings)

# The same file serves another listing, whose door is joined to the city by many one-way walks.
DOOR = (-1, -1)
options = ["--home", name(DOOR)]
for place in rng.sample(places, 3000):
    minutes = rng.randint(20, 90)
    trips[DOOR].append((place, minutes))
    options += ["--walk", f"{name(DOOR)} -{minutes}> {name(place)}"]
times = least_times(DOOR)
diagram, _, labels = ElementTree.fromstring(run(rows, *options).stdout).findall("{*}g")
check_destinations(diagram, labels, {name(goal): times[goal] for goal in goals})
assert [title.text for title in of_class(labels, "title-text")] == [f"Journeys from {name(DOOR)}"]
