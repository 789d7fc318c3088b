# Reviews

## 2027-01-08, of c388b23

I tried the built page in Chromium, by mouse, touch and keyboard, from 320 to 1,920 px wide. I played
12 random games to their end, with both remedies and the reporter, and checked every basket, voucher,
rating and line of the accounts against a separate model, and the page against its own reload. All
agreed. I also tried pressing things twice, keys in fields and under dialogs, the voucher search, two
tabs, a hidden tab, full storage, an unreadable save, a killed browser, and a game with 2,682 waiting,
which stayed quick. Each case below starts from the first game's opening.

### Bugs

**1. On a short screen, one press too many on "Fly the weekend" wipes the finished game.**
- Input: on a touch screen of 375 × 553, fly 123 weekends. Without scrolling, tap the middle of "Fly
  the weekend", and tap the same spot half a second later, as you would to fly the next one.
- Right: the ending stays, with "You retire worth £49,439". It's the result of the whole game, the
  player never chose to leave it, and "New game" asks before it throws a company away.
- Seen: as the ending appears, the page scrolls by itself, and "Try the same weather again" is under
  the finger. The second tap starts a new game without asking. The save becomes
  `{"seed":1,"moves":[]}`, and a reload doesn't bring back the ending, the calendar or the accounts.
- It also happens on going bust, which a player can't count down to: let the pilot go, buy Puddle,
  shut the shop, fly 26 weekends and tap twice. I saw the first case by touch at 844 × 390 and
  1,024 × 690 too, and by mouse at 1,000 × 700, where it hits "Play again in new weather". It didn't
  happen at 390 × 664 or 1,280 × 900, or with a quick double click.

**2. Run misses its pause if the weekend that calls for it is flown by hand.**
- Input: set 3 months and fly 20 weekends. Press Run, and within a second press "Fly the weekend" or
  F, which both work during Run. That weekend, the 22nd, turns the gauge red.
- Right: Run pauses at the 2nd weekend of September, as it does without the extra press. README.md
  and How to play say "Run pauses when a weekend turns the gauge red". README.md makes an exception
  for a gauge that "your own move" turns red, but here a weekend did.
- Seen: Run goes on. After 20 seconds it's January of year 2, with "Broken promises: 87 of 339 (25%)",
  and it's still running.
- The pause for the cash warning is missed too. Buy Puddle, shut the shop, fly 3 weekends, press Run
  and then F. Run flies on from £1,430 until you're bust at −£60. Without the F, it stops at £1,430.

**3. On a small phone, the calendar shows a backlog of 1,073 as 107.**
- Input: play the first 100 weekends of the saved game in session.tests, and look at the calendar in a
  window 320 px wide.
- Right: February and March of year 3 read 1005 and 1073, as they do on a wider screen.
- Seen: they read "Feb100" and "Mar107", between "Jan849" and "Apr990". The last digit is cut off
  cleanly, so the peak of the backlog reads as a dip. Part of that digit is cut off at 344 and
  1,040 px, and none at 360 px.

### For the owner to decide

These are as README.md or a ticket has them, but could hurt a player.

- **The reporter may never come when most needed.** This is README.md's open question. Fly one
  weekend, invite the reporter and fly 122 more: the button still says "Reporter invited", and the
  invitations of years 2 and 3 could never be used. With all eight balloons, in the saved game, an
  invitation after 90 weekends is still standing after 123.
- **Run doesn't pause when a purchase brings on the cash warning.** Shut the shop, press Run, and at
  once buy Puddle and hire a pilot. The warning shows, and Run makes you bust three weekends later,
  in under four seconds.
- **The promises panel can seem to contradict itself.** Set £260 and 18 months and fly 24 weekends,
  then set £340 and 3 months and fly one. The gauge is full and amber, and "84 waiting for about 37
  seats by January, year 2." is followed by "Average weather has room for them." Nearly all of the
  84 have far later dates, which the sentence doesn't say.
- **The estimate is hopeful about future buyers.** At £300 and 18 months, the opening panel says
  "Average weather has room for them all", with no warning about selling on. Change nothing, and 43
  promises are broken, which costs a rank. That's in the first game's weather, and not in average
  weather, and a warning had come by the 60th weekend.
- **A killed browser loses moves without a word.** I flew 21 weekends, the last 20 in quick succession,
  and killed Chromium three seconds later. It reopened after the first weekend.
- **An open tab saves over a game that it can't read, without a word.** With a tab open after 2
  weekends, I stored 50 weekends and an unknown move from another tab, as a newer build might. The
  first tab's next move made the save 3 weekends long. The longer game was only kept under
  "weather-permitting.unread", and no notice showed.

## 2027-01-08, a second review, of b452c94

I looked where the review above didn't, on the built page in Chromium. Touch and contrast themes were
emulated, and not tried on a real device. I tried swiping over the controls, where the buttons sit from
one weekend to the next at 11 widths, dark mode, contrast themes, large text, the tables' pages and
filters across a new game, dragging the price during Run, Run in two windows at once, Back, blocked
storage, and storage that fills and is freed. I played 64 whole games on fixed terms, comparing the
gauge with the refunds that followed. Over 600 seeds, "Flyable mornings" was right to within a point,
and Buttercup's likely seats to about 0.6 a weekend. With 7,179 vouchers and the processor slowed six
times, loading took under two seconds. I found no fault in the rules or the money. Each case below
starts from the first game's opening.

### Bugs

**1. On a phone, scrolling the page can change the price.**
- Input: on a touch screen of 390 × 844, put a finger on the price slider's track, 95 px left of its
  middle and clear of its knob, and swipe straight up to reach the calendar.
- Right: the page scrolls and the price stays at £200. The same swipe changes nothing if it starts on
  "On sale", "18 months", "Invite the reporter" or "Fly the weekend". The slider lies across the way to
  Herd and the calendar, and a sale can't be taken back.
- Seen: the page scrolls, and the price becomes £130 and is saved. Starting further right made it £230
  or £320. During Run, the weekends go on selling at the new price. It also happens at 360 and 375 px.

**2. On a narrow phone, Pause and "Fly the weekend" jump from under the finger.**
- Input: on a touch screen of 360 × 740, fly 20 weekends. Without scrolling, tap Run 10 px above its
  middle, and tap the same spot 0.7 seconds later to pause.
- Right: Run pauses after 21 weekends, since the player pressed the same place twice.
- Seen: as September's first weekend is flown, both buttons drop by 28 px, and they're only 42 px tall.
  The second tap hits nothing, and Run flies on. Likewise, four taps on that part of "Fly the weekend"
  fly one weekend. A tap in the very middle still lands.
- In a game of nothing but flying, the buttons move 15 times at 360 px, 7 times at 375 px and 40 times
  at 320 px. In the saved game in session.tests, they also move at 640, 667 and 768 px, but not at 390
  or 412 px. That's with this machine's fonts, so a phone's may change the widths.

**3. In a high-contrast theme, the calendar's chart and the gauge are blank.**
- Input: turn on forced colors, as a Windows contrast theme does, and fly 40 weekends.
- Right: the calendar "shows the backlog swelling through wet spells", as SPEC.md asks, and the gauge
  is full.
- Seen: every weekend is an empty box, with no bar, no rain and no year ahead. A morning that flew looks
  the same as one that was rained off, and five of the legend's six keys are missing. The gauge is an
  empty gap. The monthly counts and the panel's sentences remain. In the dark theme, the chosen expiry
  can hardly be told from the other three.

**Bug 3 of the review above isn't only on small phones.** With the browser's font size at 24 px, in a
window 1,280 px wide, it cuts three-figure backlogs too. After 110 weekends of the saved game, the
Decembers' 407 and 889 read as 40 and 88, and March's 1,073 as 10.

### For the owner to decide

- **The panel can say there's room for everyone while a promise breaks every week.** Set £360 and
  3 months, fly 31 weekends and press Run. A voucher expires on each of the next nine weekends, up to
  "Broken promises: 9 of 57 (15%)", which is three ranks' worth. Throughout, the panel says "Average
  weather has room for them all", the gauge is never red, and Run doesn't pause, though Extend is on
  offer. README.md says that the estimates assume average weather. But each of those weekends had a sure
  forecast of Wet or Breezy, in which Buttercup can't fly at that time of year. Should the estimate use
  the coming weekend's forecast, or Run pause before a voucher expires?
- **"Your score" can be £42,308 one weekend before you're bust.** Set £170 and 18 months, and fly 123
  weekends. The cash is £129,938 and the worth is £42,308. One more, and you're bust, worth −£14,256.
  The worth leaves out the apologies, as README.md has it, though by then nearly all are sure to be
  paid. The gauge is red, but the cash warning only comes after 120 weekends. How to play speaks only of
  going bust before closing.
- **On a phone, a tap on the calendar seems to do nothing.** At 375 × 667, fly 60 weekends and tap one
  in June of year 1. It gets an outline, but the launch field that shows it is off the top of the
  screen, and no date or count appears nearby.
- **F flies a weekend from inside the Status filter.** Under Vouchers, open Status and press F, as if to
  pick "Flown". The list stays open, and a weekend is flown. The search and the drop-down lists keep
  that key to themselves.
