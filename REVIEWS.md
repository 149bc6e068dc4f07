# Reviews

Everything in these two reviews has since been fixed, or settled as README.md says.

## 2027-01-09, at d1e77a0

Places are in sky units. In a window of 1400 by 1033, (x, y) is the pixel (700 + x, 868 − y).
Settings are as they are at first, unless they're given. Each finding was seen in the built page, in
Chromium.

### Bugs, worst first

**1. With a number of rockets, two dots go up as a token beside large rockets.**

- Input: on the birthday cake, click two gold dots, at (440, 640) and (440, 380). Enter 40.
- Right: 40 rockets with no token. The ticket rules out "token rockets of a spark or two, while
  others are large", and README.md excuses only a dot that can share with no other. These two are in
  reach of 20 and 18 of the cake's gold points. Within all the rules, the 11 gold rockets could have
  18, 18 and 22 to 29 sparks. With either dot alone, the page's smallest rocket has 19 or more.
- Seen: rocket 28 has 2 sparks, and the other 39 have 20 to 40. The plan gives no reason. There's
  also a rocket of 2 with 21, 30, 60, 80 and 120, and with no number, where the ticket allows it.
- Smaller: a gold line from (−140, 600) to (140, 600), gold dots at (−175, 260) and (175, 260), and
  the number 3 give 20, 21 and 2 sparks. Each dot could go with its end of the line, for 13, 17 and 13.

**2. On a phone held sideways, Words drops letters from a name without saying so.**

- Input: in a window of 667 by 375, choose Words, type "Đức Søren Sæther", and press Place.
- Right: a warning, since README.md promises that "the page says when it can't write something". At
  390 by 844, "Sæther" gets "Some of that has no firework letters. Use the pen for it."
- Seen: "UC SØREN STHER" is previewed and placed, and no warning shows. It doesn't show at 844 by 390
  either. The words are in the page, but only for a screen reader.

**3. A right-to-left message is shown out of order.**

- Input: in Send, enter the message below ("Congratulations Sam, we love you!"). Launch, and go to zero.

  מזל טוב Sam, אוהבים אותך!

- Right: read from the right, it starts with "congratulations" and ends with the "!". README.md says
  that the message "can be in any script".
- Seen: it's laid out from the left. Read from the right, it's "!", "we love you", "Sam" and then
  "congratulations".

### For the owner to decide

- **Is it all right to miss a number that the rules allow?** README.md says that the search may. On
  an empty sky, place the Heart stamp at the largest size, and enter 3. It gets 4 rockets, and the
  plan says "This picture takes 4 rockets, since each carries nearby sparks of one color, up to 90."
  That isn't so: its 258 sparks fit in rockets of 90, 90 and 78, none wider than 360 units. A separate
  search beat the page's on 3 of 110 pictures and limits, by one rocket each, and never on an example.
- **May a long message cover the picture?** At 320 by 568, one of 99 characters is written over the
  cake's lower tier and plate, and both are hard to read.

### Tried, with nothing found

- The planner, on 3,000 pictures of stamps and words, had no tokens. On 1,000 of them, a higher limit
  never needed more rockets. 480 straight lines were all shared out in unbroken stretches.
- The field: 0, 121, 2.5, words, spaces, a sign, the same refusal twice, Escape, Close, a click on the
  sky, and turning the window in the middle of typing.
- The proved rules, read from the canvas's calls. Five pictures, one of them empty, were played with
  120 rockets each. Every zero had a frame with just that picture's count of sparks, each on a whole
  spot of its own, and a friend's phone had the same 480 bursts. Links that were cut short were refused.
- Saved work: two tabs, a frozen tab, Back to a cached page, a killed browser, full storage (which
  warns), and undoing Remove, Earlier and the bin.
- Letting go of the pen over the dock or outside the window, and a spiral of 3,001 sparks, which was
  planned in under a second with each limit and number that was tried.

Sound, other browsers and a real phone's keyboard weren't tried.

## 2027-01-09, a second review, at 493b7c9

This looked where the first didn't. Each finding was seen in the built page, in Chromium, and starts
from a new browser with the birthday cake. The first review's bugs weren't tried again.

### Bugs, worst first

**1. After the browser's graphics are reset, the show is a white smear.**

- Input: in a window of 900 by 600, open a link to the cake. Restart the browser's graphics process,
  as a driver's reset does. Light the fuse, let it play past zero, and go to zero. The restart here was
  DevTools' `Browser.crashGpuProcess`, with Chromium started with `--enable-gpu --use-angle=swiftshader
  --enable-unsafe-swiftshader --ignore-gpu-blocklist --enable-gpu-rasterization`.
- Right: the cake over the harbor, as the same steps give without the restart. The browser gives the
  canvas back by itself, and SPEC.md says that the picture hangs at zero.
- Seen: the harbor is gone, and each frame is added to the ones before. At zero there's a white blot,
  with no cake or words to be made out: 18% of the canvas is white, against 0.4%. Playing again makes
  it 26%. Nothing warns, and it lasted until the window was resized.
- For the sender, the restart blanks the sky, drawing and all, and Launch gives the same blot.

**2. A double click on an example draws on it, and the mark is saved and sent.**

- Input: in a window of 1366 by 657, open Examples, and double-click "Spiky durian", with 0.15 seconds
  between the clicks. Send it, and open the link at 390 by 844.
- Right: the durian as one click gives it, with 52 lines, 11 rockets and 853 sparks. The double click
  was on a menu, and nothing was drawn.
- Seen: 53 lines, 12 rockets and 854 sparks, after a reload too. There's a gold dot at (883, 749), where
  the menu was, with a rocket of its own. To keep that dot in view, the friend's durian is 44% of the
  size that it should be.
- With Stamps in hand, a whole heart is placed. A double click or tap on Close in Send, or on a dud
  link's "Make your own", also leaves a dot. Undo takes a mark back, if it's noticed before a reload.

**3. In high contrast, the colors can't be told apart.**

- Input: open the page with forced colors, as Windows' contrast themes set them. It was emulated
  here, as `forced-colors: active`, in a window of 1366 by 657.
- Right: seven swatches in their colors, since the color is all that a swatch shows.
- Seen: only the chosen one has its color. The other six are the same black circle in a dark theme, and
  the same white one in a light theme. In a light theme, the bin and "How it works" are also black on
  the night sky, and can hardly be seen.

### For the owner to decide

- **Should Words say when it's full?** It stops at 24 characters, which neither the page nor README.md
  mentions. Typing "Happy birthday Christopher" leaves "Happy birthday Christoph", and the hint says
  "Now press the sky where it should go."
- **Should the lowest part of the sky be marked?** At 1366 by 657, the pen can't go below pixel 473,
  which is about 60 pixels above the hills in the middle. A circle that's drawn down to pixel 530 gets a
  flat bottom, and nothing shows where the edge is.
- **Should the saved picture have the message?** With "Love Sam" as the message, fireworks.png has the
  cake and no message.
- **Does the page have to suit a large default font?** With 24 pixels in place of 16, most of Send is
  off the edge at 320 by 568. At 568 by 320, with five pictures, a count of 10 and a gap of 4, a press in
  the middle of the timeline's marks 1 to 4 lands on the next one. With the usual font, only the end of
  Launch is cut off there.

### Tried, with nothing found

- Sound, measured at the output. The ticks and the chime come on time, Mute silences a replay, and 17,
  40 and 120 rockets don't clip. Still nobody has listened.
- The largest shows: five pictures of 4,000 bends or dots each, with limits of 20 and 200, and the
  numbers 1 and 120. Each launched in about a second or less. A scribble of 7,200 moves kept up.
- A circle drawn by mouse and by touch, in windows of six sizes. One that's traced a pixel at a time in
  a small window gets up to half as many sparks again.
- Sorting the plan by each column, the L key behind each dialog, pressing the sky to close Examples,
  and double clicks on Launch and "Keep drawing".
- Whether each control can be pressed, while drawing and watching five pictures, in ten window sizes.
- The site in a folder with a space in its name, and a message with markup, an emoji and Chinese.

Other browsers, a real phone and a screen reader weren't tried.
