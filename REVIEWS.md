# Reviews

## 2027-01-08, of c388b23

I tried the built page in Chromium, by mouse, touch and keyboard, from 320 to 1,920 px wide. I played
12 random games to their end, with both remedies and the reporter, and checked every basket, voucher,
rating and line of the accounts against a separate model, and the page against its own reload. All
agreed. I also tried pressing things twice, keys in fields and under dialogs, the voucher search, two
tabs, a hidden tab, full storage, an unreadable save, a killed browser, and a game with 2,682 waiting,
which stayed quick. Each case below starts from the first game's opening.

### Bugs

**1. On a short screen, one press too many on "Fly the weekend" wipes the finished game.**
- Input: on a touch screen of 375 × 553, fly 123 weekends. Without scrolling, tap the middle of "Fly
  the weekend", and tap the same spot half a second later, as you would to fly the next one.
- Right: the ending stays, with "You retire worth £49,439". It's the result of the whole game, the
  player never chose to leave it, and "New game" asks before it throws a company away.
- Seen: as the ending appears, the page scrolls by itself, and "Try the same weather again" is under
  the finger. The second tap starts a new game without asking. The save becomes
  `{"seed":1,"moves":[]}`, and a reload doesn't bring back the ending, the calendar or the accounts.
- It also happens on going bust, which a player can't count down to: let the pilot go, buy Puddle,
  shut the shop, fly 26 weekends and tap twice. I saw the first case by touch at 844 × 390 and
  1,024 × 690 too, and by mouse at 1,000 × 700, where it hits "Play again in new weather". It didn't
  happen at 390 × 664 or 1,280 × 900, or with a quick double click.

**2. Run misses its pause if the weekend that calls for it is flown by hand.**
- Input: set 3 months and fly 20 weekends. Press Run, and within a second press "Fly the weekend" or
  F, which both work during Run. That weekend, the 22nd, turns the gauge red.
- Right: Run pauses at the 2nd weekend of September, as it does without the extra press. README.md
  and How to play say "Run pauses when a weekend turns the gauge red". README.md makes an exception
  for a gauge that "your own move" turns red, but here a weekend did.
- Seen: Run goes on. After 20 seconds it's January of year 2, with "Broken promises: 87 of 339 (25%)",
  and it's still running.
- The pause for the cash warning is missed too. Buy Puddle, shut the shop, fly 3 weekends, press Run
  and then F. Run flies on from £1,430 until you're bust at −£60. Without the F, it stops at £1,430.

**3. On a small phone, the calendar shows a backlog of 1,073 as 107.**
- Input: play the first 100 weekends of the saved game in session.tests, and look at the calendar in a
  window 320 px wide.
- Right: February and March of year 3 read 1005 and 1073, as they do on a wider screen.
- Seen: they read "Feb100" and "Mar107", between "Jan849" and "Apr990". The last digit is cut off
  cleanly, so the peak of the backlog reads as a dip. Part of that digit is cut off at 344 and
  1,040 px, and none at 360 px.

### For the owner to decide

These are as README.md or a ticket has them, but could hurt a player.

- **The reporter may never come when most needed.** This is README.md's open question. Fly one
  weekend, invite the reporter and fly 122 more: the button still says "Reporter invited", and the
  invitations of years 2 and 3 could never be used. With all eight balloons, in the saved game, an
  invitation after 90 weekends is still standing after 123.
- **Run doesn't pause when a purchase brings on the cash warning.** Shut the shop, press Run, and at
  once buy Puddle and hire a pilot. The warning shows, and Run makes you bust three weekends later,
  in under four seconds.
- **The promises panel can seem to contradict itself.** Set £260 and 18 months and fly 24 weekends,
  then set £340 and 3 months and fly one. The gauge is full and amber, and "84 waiting for about 37
  seats by January, year 2." is followed by "Average weather has room for them." Nearly all of the
  84 have far later dates, which the sentence doesn't say.
- **The estimate is hopeful about future buyers.** At £300 and 18 months, the opening panel says
  "Average weather has room for them all", with no warning about selling on. Change nothing, and 43
  promises are broken, which costs a rank. That's in the first game's weather, and not in average
  weather, and a warning had come by the 60th weekend.
- **A killed browser loses moves without a word.** I flew 21 weekends, the last 20 in quick succession,
  and killed Chromium three seconds later. It reopened after the first weekend.
- **An open tab saves over a game that it can't read, without a word.** With a tab open after 2
  weekends, I stored 50 weekends and an unknown move from another tab, as a newer build might. The
  first tab's next move made the save 3 weekends long. The longer game was only kept under
  "weather-permitting.unread", and no notice showed.
