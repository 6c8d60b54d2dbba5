# One Long Peel

Type a sentence for someone, and pare a paper apple in one ribbon. The peel settles beside it in a long S, with your words snipped along it, to print and cut out.

1. **Write** up to 240 characters. The more you say, the thinner you have to pare.
2. **Pare** by holding the apple, and slide up or down to guide the width. Or use Pare and the Width slider. Wind it back to see the words round the fruit, and drag the apple to turn it.
3. **Add cutouts** by pressing the peel or the apple, or with the arrow keys and Enter, holding Shift for finer steps. Pointing at either runs a thread to the matching place on the other.
4. **Keep** the ornament, or a wreath of copies, as an SVG file or a printout. Print it on one sheet, or large enough to snip, over several that you tape together. The ornament can have a hole to hang it by.

The design stays in your browser, and is sent nowhere. The page is written in Stet, whose pages are experimental, and has only been tried in Chromium.

    stet run --watch    # serves the page, and needs Node 22.15 or later
    stet test           # runs the tests. With --scripts, it also needs Python 3.10 or later
    stet prove          # proves the claims
    stet release        # writes the site to site/dist

## The rules that it keeps

The proofs treat the peel as a straight strip of tiny squares, on which each letter or cutout has a rectangular *patch*. The *hem* is the paper that's kept along each edge, and a *bridge* is what's kept between two patches. A *tie* is the paper between two holes, or a hole and the edge, as it's printed.

These gaps apply to every rule below:
- The squares shrink with the ribbon, so no proof says that a hem or a bridge is wide enough to snip round, or to hang the peel by.
- Bending the strip round the apple or into its S is only tested. So are all drawing, and that the page's controls use the proved rules and show their answers.
- The proofs don't show that the page never hangs or stops with an error.

**The peel stays in one piece.**
- Proved: all the paper outside the patches is connected, and no patch touches either long edge. However the knife is guided, its spiral never runs into itself.
- Tested: each mark's holes keep to its patch, and its middle is held by at least three squares of paper, whether between two holes or two parts of one. That's tried for every letter with every accent, and every cutout at every setting of the sliders. The flat peel doesn't lie over itself, on generated and extreme ways of paring.

**Nothing goes missing.**
- Proved: once the sentence has been turned into letters, each gets one patch, of its own size and at its own height. Every cutout either gets one of its own size, or is counted as set aside. A cutout is cut where it was put, unless that's too near an edge, a letter, or another cutout that's where it was put.
- Proved: discarding keeps every cutout that's on the peel, and no other. That they're then cut in the same places is only tested.
- Tested: turning what's typed into letters, finding a cutout's patch from its place on the apple, laying each shape upright in its patch, and that adding or mending one cutout moves no other. Every letter, accent and cutout is compared with a picture in site/specimens. The code drew those, and they were then read by eye. Those are coarse, so the ring, the caron and the breve are measured too.

**The knife refuses a cut that would part it.**
- Proved: a patch is accepted exactly when it leaves a hem along the edges and a bridge to every other patch, and a refusal changes nothing. That's cautious, so it also refuses some cuts that the paper would survive. A cutout that slides to find room keeps its size, and ends where there is room.
- Tested: the exact sizes of the hem and the bridge, that a cutout does slide when there's room near by, how far and which way, and what the Apple tab says when there's no room.

**You guide the width, and the more you say, the thinner you pare.**
- Proved: setting the width at some depth holds the knife at it from there down, and leaves the widths above alone. Each step of the cut follows that width, or the words' limit if that's less, so after a whole turn at an allowed width the ribbon is exactly that wide, until it tapers at the base. Longer lettering never allows a wider cut, and the ribbon is nowhere wider than its words allow.
- Proved: changing the words keeps the width that was last set. That Width shows it, or the words' limit if that's less, is tested.
- Proved: however it's pared, the strip is long enough for all the letters, in order and with none squeezed. They do shrink with the ribbon. This holds for up to 32,500 squares of lettering.
- Tested: that no message needs more, since no character of Unicode takes over a 240th of that. Also that the strip's measure agrees with trigonometry, that the limit does fall as the words grow, and that the hand and the slider set the width where the knife is.
- Tested: where the words lie, on generated sentences and widths, and that guiding the knife moves no letter that it has passed.
- Checked on every call, and tested for the whole alphabet: a letter fits between the hems.

**Every mark on the apple has its matching place on the ribbon.**
- Proved: on each of the 60 meridians at which the cut is worked out, every depth of the apple is on exactly one turn of the ribbon.
- Tested: places between those meridians, the way from the ribbon to the apple and back, and that both pictures show a mark at its place.

**The peel lies as a real one does.** This is only tested. The S comes from unrolling the cut, and is compared with the measurements of Euler's spiral. The two sides of the cut come out equally long.

**What you keep can be cut out.** This is only tested. Saved files are read back, and no cut of a peel crosses or touches another. That's tried on an even peel of every width, with the finest lettering, and on generated ornaments and wreaths, of which the top copy is checked by itself. A wreath's copies do cross each other, and are tested to make one piece with its leaves. A printout has the same cuts as the file, however the picture was zoomed. The words are cream and the lines to cut along are dark. test/pixels.py has Chromium draw the apple, and the ornament's printouts and files, and looks for the peel and the words in each.

**It prints at the size that you chose.**
- Proved, of the size that's worked out from the picture's measurements: One sheet is as large as fits on one, My own is just as asked, and Easy to snip is the fewest centimetres that will do. No width is over 150 cm, though a wreath can be a little taller than that. A size is marked as falling short exactly when it gives less than was asked. The figure for the tie is the measured tie at that size, rounded down.
- Tested: that the file and the printout really come out at that size.
- Tested: the measuring. The tie is compared with a plain search of the path data, on generated ornaments and the finest wreaths, and with the saved files. At Life size, the ribbon's width is checked at every step between its tapered ends. Also tested are what the page says, that neither choice disturbs a mark, and that the sample's files on one sheet of A4 are the same to the byte as before there was a choice.

**Joined, the sheets make the saved picture.**
- Proved: the rows and columns are the fewest that hold the finished size, lie about its middle, share 10 mm strips and leave none of it out. Each sheet that's found to carry some of the picture is listed once, row by row, and no other is.
- Tested: finding which sheets carry any, putting the right part of the picture on each, and the marks to join them by. test/sheets.py has Chromium print nine designs to PDF from a close-up, joins the pages by their diamonds, and finds the saved file's corners on them to 0.05 mm, with the same line widths and with the ornament's colours running on. No real printer has been tried.

**The hole to hang it by parts nothing, and disturbs nothing.**
- Checked on every call, and proved never to be skipped: the hole's patch leaves a hem along the edges and a bridge to every letter and cutout. That the hole is drawn in that patch is only tested.
- Checked on every call, and proved never to be skipped: the paper round the hole measures at least 0.8 mm, at every print size. The measuring is only tested.
- Proved, if that paper is measured correctly: the hole never brings on the warning that the holes are too fine to snip. It may lower the figure for the tie as far as 0.8 mm, and leaves one that's already less as it was.
- Tested, on generated ornaments and sizes: there is a hole when there's room for one. It's round and 4 mm across within 0.01 mm, is in the ribbon's middle, keeps to its patch to within a square, and meets no cut. The paper round it is compared with a plain measure. A plain search finds no nearer place with room to spare, and none at all if the hole is left out.
- Tested: ticking the box adds that one hole to the saved file, and changes no other cut, nor the size. The peel is worked out without knowing of the box. test/sheets.py finds the hole on the printed pages, once and 4 mm across.

**Typing into a full field removes no words that were there.**
- Checked on every call, and proved never to be skipped: a trim keeps the words that it's told are on each side of the edit. For typing or pasting, it's told only of those after the caret.
- Tested: finding those words, that the ones before the caret stay too, and that the field takes all that fits. test/field.py composes words in Chromium, moves the caret, and leaves them in six ways. No real input method has been tried.

**Undo and Redo only bring back a design that you had.** This is only tested. The buttons and the keys are compared with a plain list of designs, wherever the focus is. The steps are checked for each pair of eight controls, by mouse, touch and keys. test/field.py checks that the browser's own commands change nothing. Touch and a Mac's keys were emulated.

Page tests cover a full field, paring, winding, cutouts, the wreath, the saved files, Undo, reloading, two tabs at once, interrupted touches and a phone's screen. Nobody has yet cut one from real paper.

## Printing

- Sheet is A4 or Letter, both landscape, with 15 mm margins. Sheet and Print size are kept with the design, and Undo takes each back. An older design opens on A4 and One sheet. Neither choice moves, adds or removes a mark.
- **One sheet** is as large as fits within the margins. At **Life size** the ribbon is as wide as it was pared, within 2%, in each copy of a wreath too. **Easy to snip** is the fewest whole centimetres across at which the page's tie is 0.8 mm, or One sheet if that gives as much or there are no holes. **My own** is 20 to 150 cm across, and starts at 60.
- Nothing is over 150 cm across, and the page says when Life size or Easy to snip fell short. At every size the picture lies at the angle that makes it largest on A4.
- The page gives the finished size, the number of sheets and the thinnest tie, which is the least paper between two holes, or a hole and the edge, of one peel. It never says more than the tie is on paper, and rounds down to 0.01 mm. Under 0.8 mm it warns, but still prints and saves.
- The picture is centred on the fewest rows and columns that hold it, and neighbours share a strip 10 mm wide. Rows are lettered and columns numbered. A sheet with none of the picture isn't printed or counted, and the rest keep their names.
- Print gives a page for each sheet, row by row and at true size, and so does the browser's own Print from the Ornament and Wreath tabs. Where there are several, each has its name, its printed neighbours' names, marks to trim and line up by, and a 50 mm bar. All are in the margins, at least 5 mm from the paper's edge.
- Joined by their marks, the sheets make exactly the saved picture. For One sheet the file is that sheet. Otherwise it's the whole picture, with 15 mm margins and no joins. Lines to cut along are equally fine at every size.

## A hole to hang it by

- The tick box is under Keep it. It's off at first and in older designs, it's kept with the design, and Undo takes it back. Ticking it on the Apple tab shows the ornament.
- It asks for one round hole, 4 mm across on either sheet and at every print size. That goes in the middle of the ribbon's width, at the top of the upper coil as the ornament prints, or as near to there as it can be. It follows the words, the paring, the cutouts, the Sheet and the Print size.
- It's on the Ornament tab, in the file and in the printout, drawn like the other holes, and it counts toward the thinnest tie. When the ornament has it, the line under the picture says to hang it by the hole.
- It isn't one of the peel's marks. The apple and a wreath have none, and Mend and Clear all cutouts don't remove it. Ticking the box moves, changes or removes no letter and no cutout.
- It has room only where it leaves at least 0.8 mm of paper to both edges and to every other hole, however fine the letters are.
- The peel stays in one piece, and that comes first. Where the hole has no room, the ornament has none and the page says so. The box stays ticked, and the hole returns when there is room.

## Undo

- There's one history, and Undo and Redo only bring back a design that you had before. A reload, or a change in another tab, forgets it.
- In the field or out of it, Ctrl+Z or Cmd+Z is the Undo button, and Ctrl+Shift+Z, Cmd+Shift+Z or Ctrl+Y is Redo. With nothing to undo or redo they change nothing, and don't stop the knife.
- Undo and Redo in the browser's menu do nothing. Nor do the keys while an input method is composing a word, since it has them to itself.
- Undo takes back what was done with one control. Going to another starts a new step, by mouse, touch or keys, and so does wiping out words at a stroke.
- A cut that's under way is one step, with any widths that are set during it. Typing while the knife runs makes several.

## Where the brief was silent

- Sheets join down the middle of the strip that they share, where blue diamonds in the margins point along the line. Trim each sheet's left side through its diamonds, and lay it on its neighbour so that the diamonds are whole again. When a row is joined, trim its top and lay it on the row above. A sheet's neighbours are the four at its sides.
- **To line up two rows that differ in length,** go by the numbers in the sheets' names, so that C3 lies under B3. Lay the lower row's trimmed top along the line that the upper row's bottom diamonds point along, which is 20 mm above that row's bottom edge. Then slide it sideways. At an end where both rows stop in the same column, the diamond becomes whole. At any other end the diamonds don't meet, and the row that stops reaches 20 mm past the other's seam. The seams that both rows have then run straight on, and so does the picture.
- The figures are worked out once typing or paring has paused for 0.15 s, and until then the page says "Measuring…". Saving and printing measure at once. On the Apple tab the figures are the ornament's, and the browser's own Print there prints the table.
- The tie is measured between the middles of the lines to cut along, and a thousandth is taken off. Life size allows for the knife's kerf, so it's exact where the ribbon is widest, and at most 1.6% over where it's thinner.
- My own is set with the Across slider, and keeps its width while another size is chosen. On the screen, a picture of several sheets has heavier lines than it will print with, so that they show.
- The hole to hang it by has room where the knife would cut a square patch round it, so it's never inside a letter. To leave its 0.8 mm, it needs a ribbon that's at least 5.6 mm wide on paper. The thinnest peel has no room on one sheet, and has it at Life size.
- Ticking the box never changes the print's size, even at Easy to snip. The hole goes to the place with room that's nearest, in a straight line, to the ornament's highest point. That may be between two words, on an inner turn of the coil, or far along the peel, even in the lower coil, with no notice. It gives way to cutouts that are added later.
- The apple is a ball 8 cm across, which is only drawn in an apple's shape.
- The rules above count squares, which shrink with the ribbon and grow with the print size. On one sheet of A4, the paper that holds a letter's middle is about 0.4 mm wide on the sample ornament, 0.17 mm with 240 characters, and 0.08 mm on the thinnest peel. In a wreath of eight it's a third of that.
- A wreath is one picture of overlapping copies, to be cut round as a whole. Following every line, as a cutting machine would, parts the peels.
- The field takes 240 characters as the counter counts them, so 🍎 is one. Of an edit that would go over, it takes what fits, and the words that were already there stay. A word that an input method is composing is trimmed from its end when it's finished or left, by a reload too, wherever the caret is.
- The alphabet is the page's own: Latin capitals with most accents, Đ, Ð and Þ, digits, common punctuation and ♥. A ring is cut as a ring, a caron is pointed and a breve is round. Đ and Ð look alike. The page lists any character that it leaves out or that loses an accent.
- The words can be changed at any time, and the peel is worked out again, thinner if need be. Writing over the half-pared sample starts a whole apple, at the width that was last set, or else at its full width.
- At the widest cut, the words are set close in the middle of the S. On a thinner peel of one width they spread out about the middle, with equal gaps. Guiding the knife moves no letter that it has passed, and that comes first: a sentence starts early enough for the rest to fit if the knife goes back to its widest. So a very lopsided one can be off the middle, at worst by about a ninth of the peel, for a single word of 200 letters.
- A width holds from the depth of the apple at which it was set. If new words thin what's been pared, the knife may have a few millimetres to go before it's that deep again.
- A cutout belongs to its place on the apple. If new words or a new width leave no room there, it comes in from the edge, and slides along the ribbon to the nearest room within six widths. It doesn't look above or below the words. Failing that, it's set aside until there is room. Once any cutout is mended, the rest belong where they're shown. A peel holds 200, counting those that are set aside.
- "Discard them" removes just the cutouts that are set aside, and moves no mark that's on the peel. They don't return with the old words. "Clear all cutouts" removes every one, shown or set aside. Each is one step of Undo, and changes nothing else.
- Width is disabled once the apple is pared, and only then does the page say that Pare afresh lets you choose another. A hand that stays on the apple then sets no width either.
- Fill the gaps says why it refuses in the line under the picture, and stays on the tab that you're on. The usual line returns when you change the design, the tab or the tool, and on the Apple tab after 5 s in any case. A running knife doesn't count as a change. Remarks are never printed or saved.
- The knife pauses when its window is left, so that it can't save over work in another.
- Saving gives the whole peel, even if the paring isn't finished. A reload turns Outline only off.
- In high-contrast colours, the papers that aren't chosen are rings.

## The code

It's all in site/src. proofs/found has proofs that took the prover a long search.

| Files | What they have |
|-|-|
| stencil, lettering, spiral, tape, nudging, printing, tiling | The proved rules |
| editing | How much of an edit the field takes |
| strokes, alphabet, spelling, motifs, shape | The shapes of letters and cutouts |
| spreading | Where each word would like to start |
| ribbon, flat, peel, design, variety | A whole peel, worked out from what someone chose, and proved to use those rules |
| point, globe, pose, scene, picking | Where it's drawn as it comes off the apple |
| sheet, wreath, svg_file | The pictures to keep |
| ties, layout | What's measured of a picture, and the sheets that carry it |
| eyelet | Where the hole to hang it by goes |
| studio, bench, hand, punching | The state: the design, its motion, gestures and tools |
| app, easel, stage, apple, sheet_view, writing, paring, decorating, keeping, sizing, printout, undoing | The views |

It uses Stet's look, tabs, toasts, shortcuts, icons, extra/undo and extra/zoomable. The apple's picture isn't zoomable, since a drag there guides the knife. A refusal is a line under the picture and not a toast, so that repeated tries don't pile up. There are no tooltips, since the tools are labeled.
