# The Last Two Cowlicks

Ginger is famous, round and very hairy, and twelve photographers are closing in from every side.
Comb each camera's ringed patch smooth before it fires, and collect a contact sheet of the results.
You can move a cowlick, and cancel a whorl against a parting, but you'll never lose the last two.
That's the hairy ball theorem, and the dressing room lets you find it with no clock running.

    stet run --watch    # serves the page, and prints its address
    stet prove          # proves the claims
    stet test           # runs the tests, of which the page's need Chromium
    stet release        # writes the site to site/dist

It's written in Stet, and needs Node 22.15 or later. Stet's pages are experimental, and this one has
only been tried in Chromium.

## Playing

- **Comb** by dragging across the fur. A stroke that starts on a cowlick drags it along.
- **Turn** the ball by dragging the backdrop, or with two fingers, the right button, the wheel, the
  arrows or WASD. Hold C while you turn to comb from the keyboard.
- **Face a camera** by clicking it or its card, or by pressing N. P pauses.
- **Score** a star for a patch with no cowlick, two if it's also 70% smooth, and three at 90%.

Your best score and the sound setting are kept in the browser. A contact sheet lasts until the next
shoot or a reload, and can be saved as a picture.

## The rules that it keeps

The coat is 2,562 hairs at the corners of 5,120 triangular cells. Cowlicks aren't pieces that are
put on it. They're found afresh after each change, by counting how often the hair turns on the way
round each cell.

1. **Whorls minus partings is always two.** This is proved for every way that the hairs could lie,
   as is that the list of cowlicks is never out of date. It rests on one sum over the net of cells,
   which the compiler works out and checks. That each cowlick is in the cell where you'd see it is
   only tested, against a plain model and against coats whose cowlicks are known.
2. **A photograph passes exactly when no cowlick lies in its patch.** This is proved, and so is that
   a shoot photographs the coat that it's given, and never loses or changes a photo. That a patch
   covers the right part of the ball, that each camera fires on time at its own patch, and how many
   stars a pass earns are only tested.
3. **Combing changes only the hair under the comb.** It's proved that a stroke changes a hair only
   if the comb's circle covered its root at one of the stops on its path. That those stops follow
   the pointer is only tested. It's also proved that a gust changes nothing outside its own circle.

No proof covers the handlers or the drawing. Page tests play with a mouse, fingers and keys, and
read back the tally, the countdowns, the score, the contact sheet and pixels of the canvases.
Ordinary tests show that a gust on smooth fur makes one pair, and that dragging them together
cancels them. What the sounds are like, the right button, and the pause when the window loses the
focus aren't tested.

## Where the brief was silent

- Any cowlick that counts +1 is a whorl, and any that counts −1 is a parting. It lies at the center
  of its cell, where its badge is drawn.
- Combing across the grain can raise a pair, as a gust does. Nothing else moves the hair, and it
  never settles by itself.
- A stroke that doubles back keeps laying the fur its first way, so scrubbing smooths it.
- Patches are kept apart, and gusts start away from any with under eight seconds left. Both are
  only tested.
- Each hair is drawn as a lock that bends with its neighbors, so the picture can stir a little
  beyond the comb's ring.

## The code

In site/src, rules/ has the game and its claims, with no vars or views. paint/ draws on a canvas,
state/ has the vars and what changes them, and views/ has the markup. Begin with
rules/cowlicks.stet.

The page uses Stet's look, icons, dialog, toasts, shortcuts and extra/gestures. It leaves out
extra/zoomable, since the ball is turned and not panned, and tooltips, since its buttons have words
on any wide screen.
