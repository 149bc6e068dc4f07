# Reviews

## 2027-01-09, at d1e77a0

Places are in sky units. In a window of 1400 by 1033, (x, y) is the pixel (700 + x, 868 − y).
Settings are as they are at first, unless they're given. Each finding was seen in the built page, in
Chromium.

### Bugs, worst first

**1. With a number of rockets, two dots go up as a token beside large rockets.**

- Input: on the birthday cake, click two gold dots, at (440, 640) and (440, 380). Enter 40.
- Right: 40 rockets with no token. The ticket rules out "token rockets of a spark or two, while
  others are large", and README.md excuses only a dot that can share with no other. These two are in
  reach of 20 and 18 of the cake's gold points. Within all the rules, the 11 gold rockets could have
  18, 18 and 22 to 29 sparks. With either dot alone, the page's smallest rocket has 19 or more.
- Seen: rocket 28 has 2 sparks, and the other 39 have 20 to 40. The plan gives no reason. There's
  also a rocket of 2 with 21, 30, 60, 80 and 120, and with no number, where the ticket allows it.
- Smaller: a gold line from (−140, 600) to (140, 600), gold dots at (−175, 260) and (175, 260), and
  the number 3 give 20, 21 and 2 sparks. Each dot could go with its end of the line, for 13, 17 and 13.

**2. On a phone held sideways, Words drops letters from a name without saying so.**

- Input: in a window of 667 by 375, choose Words, type "Đức Søren Sæther", and press Place.
- Right: a warning, since README.md promises that "the page says when it can't write something". At
  390 by 844, "Sæther" gets "Some of that has no firework letters. Use the pen for it."
- Seen: "UC SØREN STHER" is previewed and placed, and no warning shows. It doesn't show at 844 by 390
  either. The words are in the page, but only for a screen reader.

**3. A right-to-left message is shown out of order.**

- Input: in Send, enter the message below ("Congratulations Sam, we love you!"). Launch, and go to zero.

  מזל טוב Sam, אוהבים אותך!

- Right: read from the right, it starts with "congratulations" and ends with the "!". README.md says
  that the message "can be in any script".
- Seen: it's laid out from the left. Read from the right, it's "!", "we love you", "Sam" and then
  "congratulations".

### For the owner to decide

- **Is it all right to miss a number that the rules allow?** README.md says that the search may. On
  an empty sky, place the Heart stamp at the largest size, and enter 3. It gets 4 rockets, and the
  plan says "This picture takes 4 rockets, since each carries nearby sparks of one color, up to 90."
  That isn't so: its 258 sparks fit in rockets of 90, 90 and 78, none wider than 360 units. A separate
  search beat the page's on 3 of 110 pictures and limits, by one rocket each, and never on an example.
- **May a long message cover the picture?** At 320 by 568, one of 99 characters is written over the
  cake's lower tier and plate, and both are hard to read.

### Tried, with nothing found

- The planner, on 3,000 pictures of stamps and words, had no tokens. On 1,000 of them, a higher limit
  never needed more rockets. 480 straight lines were all shared out in unbroken stretches.
- The field: 0, 121, 2.5, words, spaces, a sign, the same refusal twice, Escape, Close, a click on the
  sky, and turning the window in the middle of typing.
- The proved rules, read from the canvas's calls. Five pictures, one of them empty, were played with
  120 rockets each. Every zero had a frame with just that picture's count of sparks, each on a whole
  spot of its own, and a friend's phone had the same 480 bursts. Links that were cut short were refused.
- Saved work: two tabs, a frozen tab, Back to a cached page, a killed browser, full storage (which
  warns), and undoing Remove, Earlier and the bin.
- Letting go of the pen over the dock or outside the window, and a spiral of 3,001 sparks, which was
  planned in under a second with each limit and number that was tried.

Sound, other browsers and a real phone's keyboard weren't tried.
