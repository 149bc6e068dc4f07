# Fireworks on the Count

Sketch a picture in the night sky. The page divides it among timed rockets, and aims every spark so
that they all reach your lines as the countdown ends. The picture hangs for an instant, and then
droops into glitter.

- **Draw** with the pen, write a name with Words, or place a stamp. Examples has pictures to start
  from, and the bin clears the sky. Your pictures are kept in the browser. Without a mouse, Tab to
  the sky, and use the arrow keys and Space.
- **The strip** of thumbnails holds one to five pictures, which are fired in turn. Choose the one to
  work on, and Add, Copy, Remove, or move it Earlier or Later. One Undo serves the whole show.
- **Launch** plays the pictures that aren't empty, with sound. Each forms at a zero of its own, and
  the message appears at the last. Drag the timeline to see any moment again, or save the picture at
  the nearest zero.
- **The firing plan,** behind the count of rockets, shows each bursting point and each spark's path
  for the current picture. It also sets the whole show's spark limit (20 to 200), its countdown (3, 5
  or 10 seconds) and the gap between its zeros (4, 6 or 8 seconds). "Rockets for each picture" takes
  a number from 1 to 120, such as one for each year. While it's empty, the page chooses.
- **Send** copies a link that holds the whole show and a message. Whoever opens it sees a dark sky
  until they light the fuse.

It's written in Stet, whose pages are experimental. It has only been tried in Chromium.

    stet run --watch    # serves it at http://127.0.0.1:8080, and needs Node 22.15 or later
    stet prove          # proves the claims
    stet test           # runs the tests, some of them in Chromium; --scripts adds test/, in Python
    stet release        # writes the site to site/dist

## The rules

These must always hold:

- Each picture has the sky to itself at its zero. All its sparks are on its lines, and no spark,
  trail, glitter or climbing rocket of another picture shows.
- Every picture has the points that it would have alone, one spark for each, no rocket over the
  limit, and no steering.
- Working on one picture never changes another, and a friend sees the same pictures in the same order.
- A rocket is never empty, and its points have one color and are near each other. These rules and
  the limit outrank the number of rockets that was asked for.
- With no number, a show is planned, saved and sent as it was before there was a field for one.
- The totals and the firing plan describe the rockets that are really fired, and a friend's link
  fires the same ones.
- A picture changes only when it's drawn on, or a control that changes it is used.
- No letter that's typed is left out without a warning, in any window.
- At the last zero, the whole picture can be seen, and the whole message read.

**Proved of planning a show,** for every picture and setting:

- The show has the pictures that aren't empty, in their order. The rest of this list holds for each.
- Planning always ends, and never panics. How long it takes isn't proved.
- Every sampled point lies on a line of its own color, to within half a unit, and no two are in the
  same place. Both ends of every line get a point, and so does each bend of 40 degrees or more.
- The points leave no hole in a line. Every part of it is within one and a half spacings, plus a
  unit, of a point, both across and up. The spacing is 7 units, or a 3,000th of the lines' total
  length if that's more. For scale, the cake's plate is 500 units wide.
- Every sampled point gets exactly one spark, and there are no other sparks.
- No rocket is empty, or carries more sparks than the limit.
- If you ask for at least as many rockets as the page would choose, a picture gets exactly that many,
  or one for each spark if it has too few. If you ask for fewer, it's only proved that it gets no
  fewer than you asked for.
- When rockets are split to make up the number, each ends up at least half the size of the largest
  (rounded down), or no smaller than the smallest was before. So it isn't proved that there are no
  token rockets of a spark or two: if there was one before, any of the others may end up as small.
- A rocket's points all have its color, and no two are more than 360 units apart.
- Every rocket leaves the water and bursts while its picture's count runs. It's at its bursting point
  when it bursts, and its sparks all start from there at that moment.
- However many rockets there are, they burst within the same span. With a count of 5, that's from 2.4
  to 0.8 seconds before zero.
- A later picture's rockets leave only after the zero before theirs, and none bursts until 2 seconds
  after that zero.
- A rocket bursts within 390 units of the middle, or else no further to the side than its outermost
  point. That every burst is then in view is only tested.
- At its picture's zero, every spark is within a millionth of a unit of its point, across and up,
  with rounding taken into account.

**Proved of the page,** which assumes that Stet's page runtime behaves as its model says:

- Sparks aren't steered. A spark's flight is a starting place, time, velocity and drag, and has no
  target. The bright disc of a rocket or a spark is only ever placed where its flight has carried it.
  The proof stops short of the canvas, and doesn't cover trails or glitter.
- At a picture's zero, no other picture's fireworks are painted. That its own sparks all show, and
  that the last frame has been wiped first, are only tested.
- While a show plays, the clock takes at most one step in a frame, and no step takes it past a zero
  without stopping there. The first tenth of a second after each zero then runs at a quarter speed or
  less, and the clock is at full speed from half a second on. That a step is at most a second long is
  checked on every call. Measuring each frame, and painting it, are only tested.
- Redrawing, adding, copying, removing or moving a picture leaves the others as they were, and in
  order, and makes the right one current. That the tools and buttons go through this rule is only
  tested, as are Undo and following another tab.
- Adding a line to a drawing keeps the earlier lines, and as much of the new one as there's room for.
  That the pen's line is added this way is only tested.
- Reading a link always ends, and never panics. Lighting the fuse can only launch a show that's
  planned from the pictures and settings that were read, in order, with their message. That these are
  the ones that were sent is only tested.

**Only tested:**

- Launch, the totals and the firing plan all use the pictures and settings that are on the screen, and
  so describe the same rockets.
- A flight's formula is really gravity and drag. It's compared with a simulation that takes small
  steps, and the series that stands in for `exp` is compared with `exp`.
- Lengths are measured correctly, and the points are evenly spaced and not too many. Where two lines
  share a point, it takes the later one's color.
- The groups are compact, and when the page chooses, no two could have shared a rocket. The claims
  alone would allow a rocket for every spark.
- A number below the page's own is met if the page finds a way, and it never gives more rockets than
  the page would choose. The search is the best of 24 tries for each color, so it may miss a way.
- With a number, a small rocket takes sparks from larger ones, if they're near all of its own. Two
  dots that are far apart can still end up as a token.
- With a number, a straight line is shared out in unbroken stretches, and the bursts come at an even
  pace.
- With no number, the examples are planned as they were before, and old links are written the same.
- The picture hangs, and then droops into glitter that sinks and goes out by the next zero. A spark
  that was thrown far upward may go out while it's still above its point.
- The pixels: every spark shows at zero, and sparks and trails are on their flights before then, at
  the limit that was chosen, for the sender and for a friend.
- A link gives back the same pictures, settings and message, and one that's cut short is refused.
- The times of the zeros, the count, the message and the timeline's marks.
- A double click or tap changes no picture with its second press, and quick presses on the sky count.
- The warnings in Words and Send can be read in the smallest windows, and come just when they should.
- At the last zero, the message is in view, in its direction, and clear of the picture and the
  controls, in windows down to 320 by 568 and 568 by 320.
- After the browser's graphics are reset, every screen looks as it would have. test/graphics_reset.py
  really restarts Chromium's.
- The rest of the page: the tools and the strip, breaking words into lines, undo, saving, the field
  for the number, and the plan's figures. Tests check when each sound is due and that playing it
  doesn't fail, but nobody has listened.

Outside planning and reading a link, the code's indexes and ranges are still guarded as it runs.

## Choices that the brief left open

The owner has settled these:

- If the number of rockets can't be met, it's kept, the nearest count within the rules is fired, and
  the firing plan says so under the field. The cake has seven colors, so it can't go up in five
  rockets, and a line of 41 sparks can't fill 42.
- The search may miss a number that the rules allow, and two far-apart dots may go up as a token.
- The pen stops at an unmarked floor above the hills.
- The saved picture has the fireworks, without the message.
- High contrast and a large default font aren't catered for.
- Undo needn't outlast a reload. So a picture that was cleared, replaced or removed is gone once the
  page is closed, or another tab changes the pictures. An example asks first, and the bin and Remove
  don't.
- A stray spark may overshoot. A lone dot that shares a rocket with a patch far below it is still
  rising at zero, and can go out 200 units above its point.
- Links need no checksum. One that's cut short is refused, but one with a changed character may open
  as another show.

The rest are ours:

- Points are about 7 units apart, and further once that would make more than 3,000. Each picture's
  lines can have 4,000 bends and ends in all, and the page says when the sky is full. A line is then
  kept as far as it fits, and a word or a stamp is left out whole.
- **A press that's within half a second and 24 pixels of one on a control can't change a picture,**
  since it's the rest of a double click or tap. Any other press counts, however quick. So does a
  second press on the same control, such as Undo, except that Place and Remove act once for what the
  browser counts as a double click.
- A line that's still under the pen is dropped by Escape, Undo, an interrupted touch or another tab's
  change to its picture. Launching, opening the plan, or using the strip finishes it. From the
  keyboard, the pen rules straight lines.
- Tabs share one show, which outlasts a browser's crash. A saved show that can't be read gives way to
  the cake, and is copied to the key `card.unread` before anything is saved over it.
- Each tab has its own current picture, which is the first after a reload. Undoing Add or Copy goes
  back to the picture that was current before.
- A later picture is fired as it would be alone with a count of 3, whatever the gap. With a gap of 4
  or 6, the picture before it burns out in that time, in place of 6.5 seconds. Its sparks fall no
  faster.
- If the message would cover the last picture, the harbor sits higher for the whole show, and the sky
  shrinks if that isn't enough. A message of more than 40 characters is written smaller on a phone,
  down to 14 pixels. It runs to as many lines as it needs. So dozens of a sign that's as wide as a
  word, such as ﷽ in a font that has it, could be more than a phone's window holds.
- The timeline's marks number the pictures that are played, so they skip no number for an empty one.
- The strip is in the top bar. In a window up to 660 pixels wide it has a row of its own, and the sky
  that can be drawn on starts 40 pixels lower. While drawing, the view fits the current picture alone.
- A show with a number of rockets is saved and sent as version 3 of the link. Without one, it's
  version 1 if it has one picture and the usual gap, and otherwise version 2. An older page can't read
  a later version.
- After a refusal, the field goes back to the number that's in force. Escape closes the plan, and
  drops a number that hasn't been entered, as does another tab's change to it.
- A dot that can share with no other, such as the only one of its color, still gets a rocket to
  itself, however large the rest are.
- Each spark has a drag of its own, which is why the lines fray as they fall.
- The countdown is in real seconds, unless the page is hidden or gets under four frames a second.
  The first half second after each zero is played in slow motion. That slows the clock, and not a spark.
- The glitter is each spark's own trail, twinkling.
- Words are written in Latin capitals, with digits and common accents. Before they're placed, the page
  warns if it can't write something, or the sky has no room for them. The message that goes with a
  link can be in any script, and runs in the direction of its first letter.
- Words takes 40 characters, and the message 100, and each field says when it's full. They're counted
  as a browser counts them, so most emoji are two.
- Words are broken into lines at the size that was chosen. If one word is still too wide, or the
  lines are too tall, they all shrink together, and keep their breaks.

## The code

It's in site/src. The page tests are at the top.

| Folder | What it has |
|-|-|
| rules/ | Plain functions, and most of the claims. Start at show.stet, which samples, groups and aims one picture. program.stet and schedule.stet fire several in turn, and strip.stet rearranges them. clustering.stet only suggests groups, grouping.stet enforces the rules on them, and sharing.stet divides them among a chosen number of rockets. coverage.stet defines the words that sampling's claims use. |
| art/ | The alphabet, the stamps and the examples |
| state/ | The page's vars: the studio, the theater, a gift from a link, the sound, the keys and the fields' limits. presses.stet has the rule for double clicks, so give `data-edits` to any new control that changes a picture. theater.stet and gift.stet have claims. |
| paint/ | What's drawn on the canvas. fireworks.stet has claims. |
| views/ | The controls |

The controls use Stet's look, icons, dialogs, menus, tabs, toasts, tooltips, shortcuts, data table and
undo. The sky doesn't use extra/zoomable, since a drag there has to draw, and the whole picture is
always kept in view. The strip doesn't use extra/sortable, since a press on a thumbnail chooses it,
and Earlier and Later do the moving.
