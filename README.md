# One Long Peel

This page makes a paper ornament with a message on it. You type a sentence for someone, and pare a paper apple in one ribbon. The peel settles beside it in a long S, with your words snipped along it, ready to print and cut out.

## Make an ornament

You need Stet, and Node 22.15 or later. Run this in the project's folder, and open http://127.0.0.1:8080.

    stet run --watch

A first visit finds a sample that's half pared. From there:

1. Replace the sentence with `I love you`. You get a whole apple.
2. Press **Pare**, and wait until the peel comes off. The page says "The whole peel is 81 cm long, and goes 5.0 times round."
3. Tick **A hole to hang it by**. The ornament shows, and the page warns that on one sheet its holes are too fine to snip by hand.
4. Set **Print size** to **Easy to snip**. The page now gives these figures, where a *tie* is the paper between two holes, or between a hole and the edge.

       The ornament is 39.0 by 25.6 cm, on 4 sheets out of 2 rows and 2 columns.
       Its thinnest tie is 0.81 mm.

5. Press **Save the picture**. You get `one-long-peel-ornament.svg`, which is 420 mm wide with its margins. Or press **Print**, and tape the four sheets together before you cut.

You can also guide the knife by hand, add leaves and pips, wind the peel back to see the words round the fruit, or arrange copies of it into a wreath.

## What's proved and what's only tested

The proofs treat the peel as a straight strip of tiny squares, and cover every input. In brief, they show that:
- The paper between the letters and cutouts stays in one piece, and the knife refuses any cut that would part it.
- Every letter gets its place, and every cutout is either cut or counted as set aside.
- The cut follows the width that you set, and the more you say, the thinner it has to be.
- The size that's worked out for printing is the one that you chose, and the rows and columns of sheets cover it.

Two rules are checked on every call, and are proved never to be skipped. The hole to hang it by has 0.8 mm of paper round it, and trimming an edit keeps the words on each side of it.

Everything else is only tested. That includes the shapes of the letters and the paper that holds their middles, bending the strip round the apple or into its S, all drawing and measuring, the files, Undo, and that the controls use the proved rules and show their answers. No proof says that any paper is wide enough to snip round or to hang the peel by, or that the page never hangs or stops with an error.

Stet's pages are experimental, and this one has only been tried in Chromium. Touch, a Mac's keys and input methods were emulated. No real printer has been tried, and nobody has yet cut one from real paper.

## The rules

### The sentence

- The field takes 240 characters as its counter counts them, so 🍎 is one. Of an edit that would go over, it takes what fits, and the words that were already there stay. A word that an input method is composing is trimmed from its end, wherever the caret is, when it's finished or left, even by a reload.
- The alphabet is the page's own: Latin capitals with most accents, Đ, Ð and Þ, digits, common punctuation and ♥. A ring is cut as a ring, a caron is pointed, a breve is round, and Đ and Ð look alike. The page lists any character that it leaves out or that loses an accent.
- You can change the words at any time, and the peel is worked out again, thinner if need be. Writing over the half-pared sample starts a whole apple, at the width that was last set, or else at its full width.
- At the widest cut, the words are set close in the middle of the S. On a thinner peel of one width, they spread out about the middle with equal gaps.
- Guiding the knife moves no letter that it has passed, and that comes first. So a sentence starts early enough for the rest to fit if the knife goes back to its widest. A very lopsided one can then be off the middle, at worst by about a ninth of the peel, for a single word of 200 letters.

**Proved:** However it's pared, the strip holds every letter, in order, for up to 32,500 squares of lettering. Each has its own size and height in squares, and so shrinks with the ribbon.

**Checked on every call:** A letter keeps clear of the strip's edges. A trim keeps the words that it's told are on each side of the edit, which for typing or pasting are only those after the caret.

**Tested:** The other rules are only tested, as are finding those words and turning what's typed into letters. No character of Unicode takes over a 240th of the 32,500 squares.

### Paring

- Hold the apple to pare it, and slide up or down to guide the width. Or use Pare and the Width slider. The apple is a ball 8 cm across, which is only drawn in an apple's shape.
- A width holds from the depth at which it was set down to the base, and outlasts a change of words. If new words thin what's been pared, the knife may have a few millimetres to go before it's that deep again.
- The words set a limit, and longer lettering never allows a wider cut. The knife follows the width that was set, or that limit if it's less, and Width shows the same.
- Once the apple is pared, Width is disabled, and a hand that stays on the apple sets no width either. Only then does the page say that Pare afresh lets you choose another.
- Wind it back puts the peel round the apple again, and you can drag the apple to turn it. Every mark on the apple has its matching place on the ribbon, and pointing at either runs a thread to the other.

**Proved:** The cut follows those two rules of width. So after a whole turn at an allowed width, the ribbon is exactly that wide until it tapers at the base, and it's nowhere wider than its words allow. The knife's spiral never runs into itself. On each of the 60 meridians at which the cut is worked out, every depth is on exactly one turn of the ribbon.

**Tested:** The controls, the strip's measure, the places between those meridians, and that the limit does fall are only tested. So is the S, which comes from unrolling the cut. It matches Euler's spiral, doesn't lie over itself, and has the two sides of the cut equally long.

### Cutouts, and keeping the peel in one piece

A *mark* is a letter or a cutout, and each has a rectangular *patch* of the strip. The *hem* is the paper that's kept along each edge, and a *bridge* is what's kept between two patches.

- Add a cutout by pressing the peel or the apple, or with the arrow keys and Enter, holding Shift for finer steps. Mend closes one up again. A peel holds 200, counting those that are set aside.
- The knife accepts a patch exactly when it leaves the hems, and a bridge to every other patch. That's cautious, so it also refuses some cuts that the paper would survive. A refusal changes nothing.
- A cutout belongs to its place on the apple. It's cut there unless that's too near an edge, a letter, or another cutout that's in its own place. If new words or a new width leave it no room, it comes in from the edge, and slides along the ribbon to the nearest room within six widths. It doesn't look above or below the words. Failing that, it's set aside until there is room.
- Adding or mending one cutout moves no other. Once any is mended, the rest belong where they're shown.
- "Discard them" removes just the cutouts that are set aside, and they don't return with the old words. "Clear all cutouts" removes every one, shown or set aside. Neither changes anything else.
- The strip's squares shrink with the ribbon and grow with the print size. On one sheet of A4, the paper that holds a letter's middle is about 0.4 mm wide on the sample, 0.17 mm with 240 characters, and 0.08 mm on the thinnest peel. In a wreath of eight it's a third of that.

**Proved:** The knife accepts and refuses patches as is said above. No patch touches either long edge, and all the paper outside them is connected. Every cutout either gets a patch of its own size, which is in its own place if that has room, or is counted as set aside. Discarding keeps every cutout that's on the peel, and no other.

**Tested:** Each mark's holes lie upright within its patch, and at least three squares of paper hold its middle. That's tried for every letter with every accent, and every cutout at every setting of the sliders. The shapes are compared with pictures in site/specimens, which the code drew and which were then read by eye. The sizes of the hem and the bridge, finding a patch from its place, sliding, and that no other mark moves are only tested.

### The line under the picture

- The line usually says what you can do. When a tool or Fill the gaps refuses, a remark there says why, and Fill the gaps stays on the tab that you're on.
- The usual line returns when you change the design, the tab or the tool, or use the tool again. On the Apple tab it returns after 5 s in any case. A running knife doesn't count as a change.
- Remarks are never printed or saved.

These rules are only tested.

### The ornament and the wreath

- Saving gives the whole peel as an SVG file, even if the paring isn't finished. The words are cream, and the lines to cut along are dark. A printout has the same cuts. Outline only gives just those lines, in both.
- A wreath is one picture of overlapping copies, to be cut round as a whole. Following every line, as a cutting machine would, parts the peels.
- In high-contrast colours, the buttons of the papers that aren't chosen are rings.

**Tested:** In the saved files of generated and extreme designs, no cut of a peel crosses or touches another. Of a wreath, that's checked for the top copy, and the copies make one piece with the leaves. test/pixels.py looks for the peel and the words in what Chromium draws.

### Printing

Sheet is A4 or Letter, both landscape, with 15 mm margins. Neither it nor Print size moves, adds or removes a mark.

| Print size | How large the picture is |
|-|-|
| One sheet | It's as large as fits within the margins. |
| Life size | The ribbon is as wide as it was pared, in each copy of a wreath too. This allows for the knife's kerf, so it's exact where the ribbon is widest, and at most 1.6% over elsewhere. |
| Easy to snip | It's the fewest whole centimetres across at which the page's tie is 0.8 mm, or One sheet if that gives as much or there are no holes. |
| My own | It's from 20 to 150 cm across, as the Across slider says. That starts at 60, and keeps its width while another size is chosen. |

- Nothing is over 150 cm across, though a wreath can be a little taller. The page says when Life size or Easy to snip fell short. At every size, the picture lies at the angle that makes it largest on A4.
- The page gives the finished size, the number of sheets and the thinnest tie of one peel. On the Apple tab they're the ornament's. It says "Measuring…" until typing or paring has paused for 0.15 s, but saving and printing measure at once.
- The figure for the tie is never more than the tie is on paper. It's measured between the middles of the lines to cut along, a thousandth is taken off, and it's rounded down to 0.01 mm. Under 0.8 mm the page warns, but still prints and saves.
- The picture is centred on the fewest rows and columns that hold it, and neighbours share a strip 10 mm wide. Rows are lettered and columns are numbered. A sheet with none of the picture isn't printed or counted, and the rest keep their names.
- Print gives a page for each sheet, row by row and at true size, however the picture was zoomed. So does the browser's own Print, except that on the Apple tab it prints the table.
- Where there are several sheets, each has its name, the names of the printed sheets at its four sides, blue diamonds to trim and line up by, and a 50 mm bar. All are in the margins, at least 5 mm from the paper's edge.
- Joined, the sheets make exactly the saved picture. For One sheet, the file is that sheet. Otherwise it's the whole picture, with 15 mm margins and no joins.
- Lines to cut along are equally fine at every size. On the screen, a picture of several sheets has heavier ones, so that they show.

**To join the sheets,** trim each one's left side through its diamonds, which point down the middle of the shared strip. Lay it on its neighbour so that the diamonds are whole again. When a row is joined, trim its top and lay it on the row above.

If two rows differ in length, go by the numbers in the sheets' names, so that C3 lies under B3. Lay the lower row's trimmed top on the line that the upper row's bottom diamonds point along, which is 20 mm above that row's bottom edge. Then slide it sideways until the seams that both rows have run straight on, and the picture does too. At an end where both rows stop in the same column, the diamond becomes whole. At any other end the diamonds don't meet, and the row that stops reaches 20 mm past the other's seam.

**Proved:** Given the picture's measurements, each Print size comes to the width in the table, up to 150 cm, and is marked as falling short exactly when it does. The figure for the tie is the measured tie at that size, rounded down. The rows and columns follow their rule, and leave none of that size out. Each sheet that's found to carry some of the picture is listed once and in order, and no other is.

**Tested:** The measuring, which includes Life size to within 2%, is only tested. So are finding which sheets carry the picture, and all that's shown, saved and printed. test/sheets.py prints nine designs to PDF, joins the pages by their diamonds, and finds the saved file's corners on them to 0.05 mm.

### The hole to hang it by

- The tick box under Keep it asks for one round hole, which is 4 mm across on either sheet and at every print size. Ticking it on the Apple tab shows the ornament.
- The hole goes in the middle of the ribbon's width, at the place with room that's nearest, in a straight line, to the ornament's highest point. That's usually the top of the upper coil. But it may be between two words, on an inner turn or even in the lower coil, with no notice. It follows the words, the paring, the cutouts, the Sheet and the Print size.
- It has room where the knife would cut a square patch round it, so it's never inside a letter. It also has to leave at least 0.8 mm of paper to both edges and to every other hole, however fine the letters are. So it needs a ribbon that's at least 5.6 mm wide on paper, which the thinnest peel has at Life size, but not on one sheet.
- Where it has no room, the ornament has none and the page says so. The box stays ticked, and the hole returns when there is room.
- It isn't one of the peel's marks. The apple and a wreath have none, and Mend and Clear all cutouts don't remove it. It changes no letter or cutout, and gives way to those that are added later. Nor does it change the print's size, even at Easy to snip.
- It's drawn like the other holes on the Ornament tab, in the file and in the printout, and it counts toward the thinnest tie. When the ornament has it, the line under the picture says to hang it by the hole.

**Checked on every call:** The hole has room, both for its patch and for its 0.8 mm.

**Proved:** If that paper is measured correctly, the hole never brings on the warning that the holes are too fine to snip. It may lower the figure for the tie as far as 0.8 mm, and leaves one that's already less as it was.

**Tested:** That measuring and the other rules are only tested. On generated ornaments, the hole is 4 mm across within 0.01 mm, keeps to its patch to within a square, and meets no cut. A plain search finds no nearer place with room to spare.

### Undo

- There's one history, of up to 200 steps, and Undo and Redo only bring back a design that you had before. A reload, or a change in another tab of the browser, forgets it.
- In the field or out of it, Ctrl+Z or Cmd+Z is Undo, and Ctrl+Shift+Z, Cmd+Shift+Z or Ctrl+Y is Redo. With nothing to undo or redo they change nothing, and don't stop the knife.
- Undo and Redo in the browser's menu do nothing. Nor do the keys while an input method is composing a word, since it has them to itself.
- A step is what was done with one control. Going to another starts a new step, by mouse, touch or keys. So does leaving the window, wiping out words at a stroke, or an edit that has to be trimmed.
- Each choice of paper, Sheet or Print size is a step by itself. So is each tick of the box for the hole, and each press that adds or removes cutouts.
- A cut that's under way is one step, with any widths that are set during it. Typing while the knife runs makes several.

These rules are only tested, against a plain list of designs, and for each pair of eight controls.

### What's kept between visits

- The design stays in your browser, and is sent nowhere. It includes Sheet, Print size and the box for the hole. A new design, or an older one that lacks them, has A4, One sheet and no hole.
- Outline only isn't part of the design, so a reload turns it off.
- The knife pauses when its window is left, so that it can't save over work in another.

These rules are only tested.

## The code

    stet test           # runs the tests. With --scripts, it also needs Python 3.10 or later
    stet prove          # proves the claims
    stet release        # writes the site to site/dist

The code is all in site/src, with most tests beside the files that they test. The scripts in test/ drive the built page in Chromium, and proofs/found has proofs that took the prover a long search.

| Files | What they have |
|-|-|
| stencil, lettering, spiral, tape, nudging, printing, tiling | The proved rules |
| editing | How much of an edit the field takes |
| strokes, alphabet, spelling, motifs, shape | The shapes of letters and cutouts |
| spreading | Where each word would like to start |
| ribbon, flat, peel, design, variety | A whole peel, worked out from what someone chose, and proved to use those rules |
| point, globe, pose, scene, picking | Where it's drawn as it comes off the apple |
| drawings, wreath, svg_file | The pictures to keep |
| ties, layout | What's measured of a picture, and the sheets that carry it |
| eyelet | Where the hole to hang it by goes |
| studio, bench, hand, punching | The state of the design, its motion, the gestures and the tools |
| viewing, keepsake | Which tab is showing, and the picture to keep that follows from it |
| history, remarks | Where a step of Undo ends, and how long a remark lasts |
| app, easel, stage, apple, keepsake_view, writing, paring, decorating, keeping, sizing, printout, undoing | The views |
| samples.tests, steps.tests, geometry.tests, painting.tests | What the tests share: their inputs, steps on the page, plain geometry, and a reader of SVG |

The page uses Stet's look, tabs, toasts, shortcuts, icons, extra/undo and extra/zoomable. The apple's picture isn't zoomable, since a drag there guides the knife. A refusal is a line under the picture and not a toast, so that repeated tries don't pile up. There are no tooltips, since the tools are labeled.
