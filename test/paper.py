#!/usr/bin/env python3
"""Prints the page with Chromium's default settings, and reads the PDF back. That it all fits the
paper's width is measured in site/src/printing.tests."""
import random
import re
import sys
import zlib

sys.dont_write_bytecode = True
from support.chromium import open_tab
from support.links import choice_of, link_to

faults = []


def sheets_of(pdf):
    """The commands that draw each sheet, with those of the forms that it uses."""
    def commands(number):
        head = re.search(rb"\n%s 0 obj\n(.*?/Length (\d+).*?)stream\n" % number, pdf, re.S)
        if b"/Subtype /Image" in head[1]:
            return b""
        text = pdf[head.end():head.end() + int(head[2])]
        if b"/FlateDecode" in head[1]:
            text = zlib.decompress(text)
        return re.sub(rb"/X(\d+) Do", lambda form: commands(form[1]), text)

    return [commands(number) for number in re.findall(rb"/Contents (\d+) 0 R", pdf)]


def count_sheets(tab, paper, selectors):
    """On how many sheets each match's background is printed, which is told by dyeing it."""
    dyes = tab.run("""selectors => {
      let last = 0
      return selectors.map(selector => [...document.querySelectorAll(selector)].map(match => {
        match.style.setProperty("background", `rgb(255 ${++last} 0)`, "important")
        match.style.transition = "none"
        return last
      }))
    }""", selectors)
    sheets = [
        {round(255 * float(green)) for green in re.findall(rb"\b1 ([\d.]+) 0 rg", sheet)}
        for sheet in sheets_of(tab.print(paper))
    ]
    return {
        selector: [sum(dye in sheet for sheet in sheets) for dye in its_dyes]
        for selector, its_dyes in zip(selectors, dyes)
    }


def the_first_cores_marks_print(tab, paper):
    lane = "[aria-label='Lane of No water plants']"

    # The 4 samples with too few grains are in 3 runs.
    marks = {
        ".group .check-mark:has(svg)": 5, ".sparse": 3, ".grid .hatched": 6, ".present .hatched": 3,
        f"{lane} .stretch": 7, f"{lane} .is-survives": 6, ".ribbon .dating": 5,
        ".legend :is(.dating, .hatched)": 2, ".swatches i": 10, ".tally i": 15,
        ".score.standing-firm": 6,
    }
    tab.load()
    for selector, found in count_sheets(tab, paper, list(marks)).items():
        if found != [1] * marks[selector]:
            faults.append(f"On {paper}, the {marks[selector]} of {selector} are on {found} sheets.")


def random_file(seed):
    """The plants, their names and the table's rows all vary, so the sheets end in new places."""
    rng = random.Random(seed)
    plants, longest = [60, 3, 25][seed % 3], [38, 6, 24, 38][seed % 4]
    groups = ["Trees", "Shrubs", "Herbs", "Marsh plants", "Water plants"]
    rows = [
        ["Depth", "Age", *(f"{'W' * rng.randint(1, longest)}{at}" for at in range(plants))],
        ["Group", "", *rng.choices(groups, k=plants)],
    ]
    for at in range(30):
        most = 1 if at % 7 == 3 else 160
        age = 400 * at if at % 9 == 0 else ""
        rows.append([10 * at, age, *(rng.randint(0, most) for _ in range(plants))])
    return "\n".join(",".join(map(str, row)) for row in rows)


def any_core_prints_whole(tab, paper, seed):
    tab.load(link_to(choice_of(zones=12)), theme=["light", "dark"][seed % 2])
    tab.open_file(random_file(seed))
    if sheets_of(tab.print(paper)) != sheets_of(tab.print(paper, printBackground=True)):
        faults.append(f"On {paper}, core {seed} loses something with the default settings.")

    parts = [".diagram", ".by-depth", ".grid", ".tally li", ".lane", "tbody td:first-child"]
    for selector, found in count_sheets(tab, paper, parts).items():
        if set(found) != {1}:
            faults.append(f"On {paper}, those of {selector} in core {seed} are on {found} sheets.")


def sheets_are_white(tab, theme, forced_colors):
    tab.load(theme=theme, forced_colors=forced_colors)
    first_fills = {re.search(rb"\S+ \S+ \S+ rg", sheet)[0] for sheet in sheets_of(tab.print("A4"))}
    if first_fills != {b"1 1 1 rg"}:
        faults.append(f"In the {theme} theme, the sheets are filled with {first_fills}.")


with open_tab() as tab:
    sheets_are_white(tab, "light", forced_colors="none")
    sheets_are_white(tab, "dark", forced_colors="active")
    for paper in ["A4", "Letter"]:
        the_first_cores_marks_print(tab, paper)
    for seed, paper in enumerate(["Letter", "Letter", "A4", "A4"]):
        any_core_prints_whole(tab, paper, seed)

sys.exit("\n".join(faults) or None)
