#!/usr/bin/env python3
"""Every month's name and count is whole, at any width from 320 px and any font size up to 24 px."""
from chromium import growing_herd, open_tab, weekends

# Each name and count has to be on one line, inside its month and the window, and clear of the rest.
FIND_CUT_TEXT = """[...document.querySelectorAll('.month')].flatMap(month => {
  const edges = month.getBoundingClientRect(), texts = []
  const walker = document.createTreeWalker(month.querySelector('header'), NodeFilter.SHOW_TEXT)
  while (walker.nextNode()) {
    const range = new Range()
    range.selectNode(walker.currentNode)
    if (`${range}`) texts.push({ words: `${range}`, lines: [...range.getClientRects()] })
  }

  const covers = (box, x, y) => box.left < x && x < box.right && box.top < y && y < box.bottom
  const others = [...month.querySelectorAll('.emblem, .week')].map(it => it.getBoundingClientRect())
  const isWhole = ({ lines: [box, ...more] }) => more.length == 0
    && edges.left <= box.left && box.right <= Math.min(edges.right - 1, innerWidth)
    && edges.top <= box.top && box.bottom <= edges.bottom
    && ![...others, ...texts.map(it => it.lines[0])].some(other => other != box
      && [box.left + 1, box.right - 1].some(x => covers(other, x, box.top + box.height / 2)))
  return texts.filter(it => !isWhole(it)).map(it => it.words)
})"""

COUNTS = "[...document.querySelectorAll('.month b')].map(it => it.textContent)"
WIDTHS = sorted({*range(320, 1400, 16), 344, 375, 759, 760, 1039, 1040, 1280, 1920})

with open_tab() as tab:
    tab.open_game(growing_herd() + weekends(50))
    counts = tab.evaluate(COUNTS)
    assert [counts[month] for month in (8, 20, 22, 23)] == ["407", "889", "1005", "1073"], counts

    faults = []
    for font_size in (16, 18, 20, 22, 24):
        tab.send("Page.setFontSizes", fontSizes={"standard": font_size})
        for width in WIDTHS:
            tab.resize(width, 800)
            tab.wait_for(f"getComputedStyle(document.documentElement).fontSize == '{font_size}px'")
            if cut := tab.evaluate(FIND_CUT_TEXT):
                faults.append(f"{width} px wide, with {font_size} px text: {' '.join(cut)}")

    assert not faults, f"text is cut off in {len(faults)} layouts, such as {faults[0]}"
