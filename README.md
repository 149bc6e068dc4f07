# Fireworks on the Count

Sketch a picture in the night sky. The page divides it among timed rockets, and aims every spark so
that they all reach your lines as the countdown ends. The picture hangs for an instant, and then
droops into glitter.

- **Draw** with the pen, write a name with Words, or place a stamp. Examples has pictures to start
  from, and the bin clears the sky. Your picture is kept in the browser.
- **Launch** plays the show, with sound. Drag the timeline to see any moment again, or save the
  picture at zero.
- **The firing plan,** behind the count of rockets, shows each bursting point and each spark's path.
  It also sets the spark limit (20 to 200) and the countdown (3, 5 or 10 seconds).
- **Send** copies a link that holds the whole show and a message. Whoever opens it sees a dark sky
  until they light the fuse.

It's written in Stet, whose pages are experimental. It has only been tried in Chromium.

    stet run --watch    # serves it at http://127.0.0.1:8080, and needs Node 22.15 or later
    stet prove          # proves the claims
    stet test           # runs the tests, some of them in Chromium
    stet release        # writes the site to site/dist

## The rules

**Proved,** for every drawing and setting, of any show that's planned without a panic:

- Every sampled point gets exactly one spark, and there are no other sparks. No two points are in the
  same place, and every line has a point at its start.
- No rocket is empty, or carries more sparks than the limit.
- A rocket's points all have its color, and no two are more than 360 units apart. The cake's plate is
  500 units wide.
- Every rocket leaves the water and bursts while the countdown runs. It's at its bursting point when
  it bursts, and its sparks all start from there at that moment.
- At zero, every spark is within a millionth of a unit of its point, across and up, with rounding
  taken into account. The prover can't see inside `exp`, so one value that comes from it is checked
  to be in range on every call.
- The clock can't skip zero, however slow the frames are.

**Sparks aren't steered.** A spark's position depends only on the time and its `Flight`, which is a
starting place, time, velocity and drag, and has no target. That the formula is really gravity and
drag is only tested, against a simulation that takes small steps.

**Only tested:**

- The sampled points lie on the lines, cover them evenly, and include their corners.
- The groups are compact, and no two could have shared a rocket.
- Planning finishes without a panic, even for the largest drawing.
- The picture hangs, and then droops.
- A link gives back the same picture, settings and message, and one that's cut short is refused.
- The page itself: the tools, undo, saving, the plan's figures, and the pixels that are painted.
  Tests check when each sound is due and that playing it doesn't fail, but nobody has listened.

## Choices that the brief left open

- Points are about 7 units apart, and further once that would make more than 3,000. A drawing's lines
  can have 4,000 bends and ends in all, and the page says when the sky is full.
- Each spark has a drag of its own, which is why the lines fray as they fall.
- The countdown is in real seconds, unless the page is hidden or gets under four frames a second.
  The first half second after zero is played in slow motion. That slows the clock, and not a spark.
- The glitter is each spark's own trail, twinkling.
- Words are written in Latin capitals, with digits and common accents. The page says when it can't
  write something. The message that goes with a link can be in any script.

## The code

All of it is in site/src. The page tests are at the top.

| Folder | What it has |
|-|-|
| rules/ | Plain functions, and all the claims. Start at show.stet, which samples, groups and aims. clustering.stet only suggests groups, and grouping.stet enforces the rules on them. |
| art/ | The alphabet, the stamps and the examples |
| state/ | The page's vars: the studio, the theater, a gift from a link, the sound and the keys |
| paint/ | What's drawn on the canvas |
| views/ | The controls |

The controls use Stet's look, icons, dialogs, menus, toasts, tooltips, shortcuts, data table and undo.
The sky doesn't use extra/zoomable, since a drag there has to draw, and the whole picture is always
kept in view.
