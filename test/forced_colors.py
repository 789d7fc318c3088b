#!/usr/bin/env python3
"""What the page says in color alone can still be seen in a light or a dark contrast theme."""
from itertools import combinations

from chromium import open_tab, weekends

BACKGROUNDS = {"light": (255, 255, 255), "dark": (0, 0, 0)}

# After these many weekends the gauge is green, amber and red, and then the game is over.
GAMES = {1: ".gauge.green", 30: ".gauge.amber", 100: ".gauge.red", 124: ".ending"}

# A mark is an empty element with a background. This tags the largest of each kind, and lists the kinds.
TAG_MARKS = """(() => {
  const largest = new Map(), area = it => it.offsetWidth * it.offsetHeight
  for (const element of document.querySelectorAll('.page :empty:not(svg *, input)')) {
    delete element.dataset.mark
    const color = getComputedStyle(element).backgroundColor
    if (color == 'rgba(0, 0, 0, 0)' || color == 'rgb(255, 255, 255)' || !area(element)) continue
    const kind = `${element.parentElement.className} > ${element.className || element.localName}`
    if (!largest.has(kind) || area(element) > area(largest.get(kind))) largest.set(kind, element)
  }

  for (const [kind, element] of largest) element.dataset.mark = kind
  return [...largest.keys()]
})()"""


def brightness(color):
    linear = [part / 3294.6 if part <= 10 else ((part / 255 + 0.055) / 1.055) ** 2.4 for part in color]
    return 0.2126 * linear[0] + 0.7152 * linear[1] + 0.0722 * linear[2]


def stands_out(color, other):
    """WCAG asks for a contrast of 3 to 1 between a graphic and what's beside it."""
    darker, lighter = sorted([brightness(color), brightness(other)])
    return lighter + 0.05 >= 3 * (darker + 0.05)


def inked(rows, background):
    """The share of the pixels that stand out from the background."""
    colors = sum(rows, [])
    return sum(stands_out(color, background) for color in colors) / len(colors)


def look_different(rows, other_rows):
    pairs = [pair for both in zip(rows, other_rows) for pair in zip(*both)]
    changed = sum(max(abs(a - b) for a, b in zip(*pair)) >= 64 for pair in pairs)
    return changed >= 0.2 * len(pairs)


def week(year, month, number):
    return f".year:nth-of-type({year}) .month:nth-of-type({month}) > :nth-child({number + 2})"


def check_first_winter(tab, background):
    """After 40 weekends, it's the end of January in year 2."""
    def bar(selector):
        return sum(inked([row], background) > 0.6 for row in tab.pixels(selector)[:-12])

    def sky(selector):
        return inked([row[2:-2] for row in tab.pixels(selector)[2:14]], background)

    # These three were dry.
    spring, summer, winter = week(1, 5, 1), week(1, 7, 3), week(2, 1, 3)
    assert 2 <= bar(spring) < bar(summer) < 20 < bar(winter), "the bars don't rise"
    assert sky(week(1, 10, 2)) > 0.15 and sky(summer) == 0, "a wet weekend looks like a dry one"
    assert inked(tab.pixels(".week .expected"), background) > 0.1, "the year ahead is blank"

    mornings = [tab.pixels(f".week .dot.{kind}") for kind in ("flew", "rain", "grounded")]
    keys = [tab.pixels(f".legend li:nth-child({number}) i") for number in range(1, 7)]
    for marks in mornings, keys:
        assert all(inked(mark, background) > 0.1 for mark in marks), "a mark is blank"
        assert all(look_different(*pair) for pair in combinations(marks, 2)), "two marks look alike"

    assert inked(tab.pixels(".gauge"), background) > 0.9, "the gauge isn't full"
    filled = [inked(tab.pixels(f".segmented [aria-label='{months} months']"), background) > 0.6
              for months in (3, 6, 12, 18)]
    assert filled == [False, False, True, False], "12 months isn't plainly the chosen expiry"


def find_blank_marks(tab):
    """Whatever is on the page, each mark of the ordinary colors has to show in both themes."""
    tab.set_theme("light", is_forced=False)
    kinds = tab.evaluate(TAG_MARKS)
    assert kinds, "there's always the gauge, or the ending's bar"
    for scheme, background in BACKGROUNDS.items():
        tab.set_theme(scheme, is_forced=True)
        for kind in kinds:
            if inked(tab.pixels(f"[data-mark='{kind}']"), background) < 0.1:
                yield kind


with open_tab() as tab:
    tab.resize(1280, 2000)
    blank = set()
    for count, sign in GAMES.items():
        tab.open_game(weekends(count))
        tab.wait_for(f"document.querySelector('{sign}')")
        for paper in range(tab.evaluate("document.querySelectorAll('[role=tab]').length")):
            tab.evaluate(f"document.querySelectorAll('[role=tab]')[{paper}].click()")
            tab.wait_for(f"document.querySelectorAll('[role=tab]')[{paper}].ariaSelected == 'true'")
            blank.update(find_blank_marks(tab))
    assert not blank, f"{len(blank)} kinds of mark are blank: {sorted(blank)}"

    tab.open_game(weekends(40))
    for scheme, background in BACKGROUNDS.items():
        tab.set_theme(scheme, is_forced=True)
        check_first_winter(tab, background)
