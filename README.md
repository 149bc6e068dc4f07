# Fireworks on the Count

This page turns a drawing into a fireworks greeting that you can send as a link. You sketch a cake,
a name or a spiky durian in the night sky. The page divides it among timed rockets, and aims every
spark so that they all reach your lines as the countdown ends. The picture hangs for an instant, and
then droops into glitter.

## Make a greeting

You need Stet, and Node 22.15 or later. Run this, and open http://127.0.0.1:8080.

    stet run --watch

1. A new browser starts with a birthday cake. The totals beside Launch say **17 rockets** and
   **1,072 sparks**.
2. Press Add, which gives you a second, empty picture. Choose Words, type `Sam`, and press Place.
   The totals now describe this picture, and say **2 rockets** and **120 sparks**.
3. Press the totals to open the firing plan. Type `40` in "Rockets for each picture", press Enter,
   and close the plan. The totals say **40 rockets** and **120 sparks**.
4. Press Launch. After a countdown from 5, the cake forms at its zero, and SAM at the next. Drag the
   timeline to see any moment again, and then press "Keep drawing".
5. Press Send, type the message `Love, Al`, and press "Copy link". Open the link in another tab, and
   press "Light the fuse". The same show plays, and the message appears under SAM.

For a friend to open the link, the page has to be on the web. `stet release` writes it to site/dist,
which works in any folder of a site.

You can also draw with the pen, place a stamp or start from an example, and "How it works" lists the
keys. A show has up to five pictures, and skips any that are empty. The firing plan shows each
spark's path, and sets the spark limit (20 to 200), the countdown (3, 5 or 10 seconds) and the gap
between zeros (4, 6 or 8 seconds). During a show, the camera saves the picture at the nearest zero.

## The rules

These must always hold:

- Each picture has the sky to itself at its zero. All its sparks are on its lines, and no spark,
  trail, glitter or rocket of another picture shows.
- Every picture has the points that it would have alone, with one spark for each, and no steering.
- A rocket is never empty or over the limit, and its points have one color and are near each other.
  This outranks the number of rockets that was asked for.
- The totals and the firing plan describe the rockets that are really fired. A friend's link fires
  the same ones, for the same pictures in the same order.
- Old links and saved shows open and play the same. A link holds no plan, so even a change in the
  planner's rounding or ties can break this rule.
- A picture changes only when it's drawn on, or a control that changes it is used. Working on one
  never changes another.
- No letter that's typed is left out without a warning, in any window.
- At the last zero, the whole picture can be seen, and the whole message read.

These are the rest:

- **Points** have a spacing of 7 units, or a 3,000th of the lines' length if that's more. For scale,
  the cake's plate is 500 units wide. A picture can have 4,000 bends and ends, and the page says
  when it's full. A line is then kept as far as it fits, and a word or a stamp is left out whole.
- **A line under the pen** is dropped by Escape, Undo, an interrupted touch or another tab's change
  to its picture. Launching, opening the plan or using the strip of thumbnails finishes it. From the
  keyboard, the pen rules straight lines.
- **The rest of a double click** can't change a picture. That's any press within half a second and
  24 pixels of one on another control. A second press on the same control counts, except that Place
  and Remove act once for a double click.
- **Words** takes 40 characters, and writes Latin capitals, digits and common accents. It warns
  beforehand if it's full, can't write something or has no room in the sky. Lines break at the
  chosen size, and all shrink together if a word is still too wide or they're too tall.
- **The message** takes 100 characters in any script, and says when it's full. In both fields, most
  emoji count as two. It appears at the last zero, and runs in the direction of its first letter. If
  it would cover the picture, the harbor sits higher for the whole show, and then the sky shrinks.
  One of over 40 characters is smaller on a phone, down to 14 pixels.
- **The number of rockets** is from 1 to 120, and the page chooses while its field is empty. If it
  can't be met, it's kept, the nearest number within the rules is fired, and the plan says why. A
  dot that can share with no other gets a rocket to itself. The field goes back to the number in
  force after a refusal, Escape or another tab's change to it.
- **Undo** serves the whole show, for 200 steps. Undoing Add or Copy goes back to the picture that
  was current before. It's forgotten at a reload, or when another tab changes the pictures, so an
  example asks before it replaces your work. The bin and Remove don't ask.
- **Tabs share one saved show,** which outlasts a browser's crash. Each has its own current picture,
  which is the first after a reload. A saved show that can't be read gives way to the cake, and is
  copied to the key `card.unread` before anything is saved over it.
- **A link or a saved show** is written in the oldest version that holds it, since an older page
  can't read a later one. That's 1 for one picture with the usual gap, 3 with a number of rockets,
  and otherwise 2. A link that's cut short is refused.
- **The countdown** is in real seconds, unless the page is hidden or gets under four frames a
  second. The clock runs in slow motion for half a second after each zero. The timeline's marks
  number only the pictures that are played.
- **A later picture** is fired as it would be alone with a countdown of 3. The one before it burns
  out in 6.5 seconds, or in the gap if that's shorter, though its sparks fall no faster. Each spark
  has its own drag, so the lines fray as they fall, and the glitter is their trails.
- **While drawing,** the view fits the current picture alone. In a window up to 660 pixels wide, the
  strip moves from the top bar to a row of its own, and the sky that can be drawn on starts 40
  pixels lower.

## Limits

- Stet's pages are experimental, and this one has only been tried in Chromium. It doesn't cater for
  high contrast or a large default font.
- At 568 by 320, the end of Launch is cut off. At 320 by 568, a double tap on "Firing plan" can move
  the spark limit.
- The pen stops at an unmarked floor above the hills, and the camera's picture has no message.
- The search for fewer rockets makes 24 tries for each color, so it may miss a number that the rules
  allow. Two far-apart dots may go up as a token rocket beside large ones.
- A lone dot that shares a rocket with a patch far below it is still rising at zero, and its spark
  can go out 200 units above its point.
- Dozens of a sign that's as wide as a word, such as ﷽, could be more than a phone's window holds.
- Links have no checksum, so one with a changed character may open as another show.

## What is proved

`stet prove` proves these of planning, for every picture and setting:

- Planning never panics, and always ends, though how soon isn't proved. The show has the pictures
  that aren't empty, in order.
- Every point lies within half a unit of a line of its own color, and no two are in the same place.
  Each line's ends get a point, and so does each bend of 40 degrees or more. No part of a line is
  more than one and a half spacings, plus a unit, from a point, across or up.
- Every point gets exactly one spark, and there are no others. At its picture's zero, each spark is
  within a millionth of a unit of its point, across and up, even after rounding.
- No rocket is empty or over the limit. Its points have its color, and are at most 360 units apart.
- If you ask for at least as many rockets as the page would choose, a picture gets that many, or one
  for each spark if it has too few. If you ask for fewer, it gets no fewer than that. After rockets
  are split, each is at least half the size of the largest (rounded down), or no smaller than the
  smallest was before. That doesn't rule out tokens of a spark or two.
- Every rocket leaves the water and bursts during its picture's countdown, and its sparks all start
  where and when it bursts. It bursts within 390 units of the middle, or no further to the side than
  its outermost point.
- However many rockets there are, they burst within the same span, which is from 2.4 to 0.8 seconds
  before zero with a countdown of 5. A later picture's rockets leave only after the zero before
  theirs, and none bursts until 2 seconds after it.

It proves these of the page, assuming that Stet's page runtime behaves as its model says:

- The bright disc of a rocket or a spark is only ever placed where its flight has carried it, and a
  flight has no target to steer by. At a picture's zero, no other picture's fireworks are painted.
  These proofs stop short of the canvas, and the first doesn't cover trails or glitter.
- While a show plays, the clock takes at most one step in a frame, and never steps over a zero. The
  first tenth of a second after each runs at a quarter speed or less, and it's at full speed from
  half a second on. That a step is at most a second long is checked on every call.
- The rule for redrawing, adding, copying, removing or moving a picture leaves the others as they
  were, and makes the right one current. The rule for adding a line keeps the earlier ones, and as
  much of the new one as fits.
- Reading a link always ends, and never panics. Lighting the fuse can only launch a show that's
  planned from the pictures and settings that were read, with their message.

Outside planning and reading a link, indexes and ranges are still guarded as the code runs.

## What is only tested

`stet test --scripts` runs the tests, which need Chromium and Python. They cover the example above,
and these:

- The tools and buttons go through the proved rules. Launch, the totals and the firing plan use the
  pictures and settings that are on the screen.
- A flight's formula is really gravity and drag, and agrees with a simulation in small steps.
- Lengths are measured correctly, and points are evenly spaced and not too many. Where two lines
  share a point, it takes the later one's color.
- Groups are compact, and when the page chooses, no two could have shared a rocket. The claims alone
  would allow a rocket for every spark.
- A number below the page's own is met if the search finds a way, and never gives more rockets than
  the page would choose. A small rocket takes sparks from larger ones nearby, a straight line is
  shared out in unbroken stretches, and the bursts come at an even pace.
- A link gives back what was sent, old links are read and written the same, and the examples are
  planned as they always were.
- On the canvas, bursts are in view, sparks and trails keep to their flights, and every spark shows
  at zero. The picture then hangs, and its glitter sinks and goes out by the next zero. Every screen
  looks the same after the browser's graphics are reset.
- The message and the warnings can be read in windows down to 320 by 568 and 568 by 320.
- The rest of the page keeps its rules, including double clicks, Undo, saving, following another
  tab, and the timing of frames. Each sound is due on time, but nobody has listened.

## The code

The code is in site/src, with the page tests at the top. A *show* is the whole performance, and a
*volley* is one picture's rockets. A *turn* is a picture's place in the show. A *card* has the
pictures, settings and message, and is what's saved and sent.

| Folder | What it has |
|-|-|
| rules/ | These are plain functions, with most of the claims. Start at show.stet, which fires volleys in turn, and volley.stet, which samples, groups and aims one picture. |
| state/ | These are the page's vars. screen.stet says which screen is showing. draft.stet has the show that's being made, studio.stet draws on it, saving.stet keeps it, and theater.stet plays a show. Give `data-edits` to any new control that changes a picture, as presses.stet explains. |
| art/ | This has the alphabet, the stamps and the examples. |
| paint/ | This paints the canvas. |
| views/ | These are the controls. |

The controls use Stet's own look and widgets, apart from two. The sky doesn't use extra/zoomable,
since a drag there has to draw, and the whole picture stays in view. The strip doesn't use
extra/sortable, since a press on a thumbnail chooses it, and Earlier and Later do the moving.
