#!/usr/bin/env python3
"""What the page says in color alone can still be seen in a light or a dark contrast theme."""
from itertools import combinations

from chromium import open_tab, weekends

BACKGROUNDS = {"light": (255, 255, 255), "dark": (0, 0, 0)}


def brightness(color):
    linear = [part / 3294.6 if part <= 10 else ((part / 255 + 0.055) / 1.055) ** 2.4 for part in color]
    return 0.2126 * linear[0] + 0.7152 * linear[1] + 0.0722 * linear[2]


def stands_out(color, other):
    """WCAG asks for a contrast of 3 to 1 between a graphic and what's beside it."""
    darker, lighter = sorted([brightness(color), brightness(other)])
    return lighter + 0.05 >= 3 * (darker + 0.05)


def inked(rows, background):
    """The share of the pixels that stand out from the background."""
    colors = sum(rows, [])
    return sum(stands_out(color, background) for color in colors) / len(colors)


def look_different(rows, other_rows):
    pairs = [pair for both in zip(rows, other_rows) for pair in zip(*both)]
    changed = sum(max(abs(a - b) for a, b in zip(*pair)) >= 64 for pair in pairs)
    return changed >= 0.2 * len(pairs)


def week(year, month, number):
    return f".year:nth-of-type({year}) .month:nth-of-type({month}) > :nth-child({number + 2})"


def check_first_winter(tab, background):
    """After 40 weekends, it's the end of January in year 2."""
    def bar(selector):
        return sum(inked([row], background) > 0.6 for row in tab.pixels(selector)[:-12])

    def sky(selector):
        return inked([row[2:-2] for row in tab.pixels(selector)[2:14]], background)

    # These three were dry.
    spring, summer, winter = week(1, 5, 1), week(1, 7, 3), week(2, 1, 3)
    assert 2 <= bar(spring) < bar(summer) < 20 < bar(winter), "the bars don't rise"
    assert sky(week(1, 10, 2)) > 0.15 and sky(summer) == 0, "a wet weekend looks like a dry one"
    assert inked(tab.pixels(".week .expected"), background) > 0.1, "the year ahead is blank"

    mornings = [tab.pixels(f".week .dot.{kind}") for kind in ("flew", "rain", "grounded")]
    keys = [tab.pixels(f".legend li:nth-child({number}) i") for number in range(1, 7)]
    for marks in mornings, keys:
        assert all(inked(mark, background) > 0.1 for mark in marks), "a mark is blank"
        assert all(look_different(*pair) for pair in combinations(marks, 2)), "two marks look alike"

    assert inked(tab.pixels(".gauge"), background) > 0.9, "the gauge isn't full"
    filled = [inked(tab.pixels(f".segmented [aria-label='{months} months']"), background) > 0.6
              for months in (3, 6, 12, 18)]
    assert filled == [False, False, True, False], "12 months isn't plainly the chosen expiry"


with open_tab() as tab:
    tab.resize(1280, 2000)
    tab.open_game(weekends(40))
    for scheme, background in BACKGROUNDS.items():
        tab.set_theme(scheme, is_forced=True)
        check_first_winter(tab, background)
