# One Long Peel

Type a sentence for someone, and pare a paper apple in one ribbon. The peel settles beside it in a long S, with your words snipped along it, to print and cut out.

1. **Write** up to 240 characters. The more you say, the thinner you have to pare.
2. **Pare** by holding the apple, and slide up or down to guide the width. Or use Pare and the Width slider. Wind it back to see the words round the fruit, and drag the apple to turn it.
3. **Add cutouts** by pressing the peel or the apple, or with the arrow keys and Enter. Pointing at either runs a thread to the matching place on the other.
4. **Keep** the ornament, or a wreath of copies, as an A4 SVG file or a printout.

The design stays in your browser, and is sent nowhere. The page is written in Stet, whose pages are experimental, and has only been tried in Chromium.

    stet run --watch    # serves the page, and needs Node 22.15 or later
    stet test           # runs the tests
    stet prove          # proves the claims
    stet release        # writes the site to site/dist

## The rules that it keeps

The proofs treat the peel as a straight strip of tiny squares, on which each letter or cutout has a rectangular patch. Bending that strip round the apple or into its S, and all drawing, are only tested.

**The peel stays in one piece.**
- Proved: all the paper outside the patches is connected, and no patch touches either long edge. However the knife is guided, its spiral never runs into itself.
- Tested: each mark keeps to its patch and leaves its middle attached. That's tried for every letter with every accent, and every cutout at every setting of the sliders. The flat peel doesn't lie over itself, on generated and extreme ways of paring.

**The knife refuses a cut that would part it.**
- Proved: a patch is accepted exactly when it leaves a hem along the edges and a bridge to every other patch, and a refusal changes nothing. That's cautious, so it also refuses some cuts that the paper would survive.
- Tested: the exact sizes of the hem and the bridge, sliding a cutout a little to find room, and what the page says when there's none.

**The more you say, the thinner you pare.**
- Proved: longer lettering never allows a wider cut, and the ribbon is nowhere wider than the limit that it's given. On a strip that's long enough, every letter is set, at full size and in order.
- Tested: that the limit does fall as the words grow, and turning what's typed into letters. That the strip is then long enough is tested, and checked on every call.

**Every mark on the apple has its matching place on the ribbon.**
- Proved: on each of the 60 meridians at which the cut is worked out, every depth of the apple is on exactly one turn of the ribbon.
- Tested: places between those meridians, the way from the ribbon to the apple and back, and that both pictures show a mark at its place.

**The peel lies as a real one does.** This is only tested. The S comes from unrolling the cut, and is compared with the measurements of Euler's spiral. The two sides of the cut come out equally long.

Page tests cover paring, winding, cutouts, the wreath, the saved files, Undo, reloading, two tabs at once, interrupted touches and a phone's screen. Nobody has yet cut one from real paper.

## Where the brief was silent

- The apple is a ball 8 cm across, which is only drawn in an apple's shape. A saved picture is scaled to fit its sheet, so a long message has very fine letters.
- The alphabet is the page's own: Latin capitals with most accents, digits, common punctuation and ♥. The page lists any character that it leaves out or that loses an accent. A ring is cut as a dot, and a caron as a breve.
- The words can be changed at any time, and the peel is worked out again, thinner if need be. On a peel that's thinner than it has to be, the words spread out.
- A cutout belongs to its place on the apple. When the words or the width change, it moves to the nearest room, or is set aside until there is some. A peel holds 200.
- Saving gives the whole peel, even if the paring isn't finished.

## The code

It's all in site/src.

| Files | What they have |
|-|-|
| stencil, lettering, spiral | The proved rules |
| strokes, alphabet, spelling, motifs, shape | The shapes of letters and cutouts |
| ribbon, flat, nudging, peel, design, variety | A whole peel, worked out from what someone chose |
| point, globe, pose, scene, picking | Where it's drawn as it comes off the apple |
| sheet, wreath, svg_file | The pictures to keep |
| studio, bench, hand, punching | The state: the design, its motion, gestures and tools |
| app, easel, stage, apple, sheet_view, writing, paring, decorating, keeping, undoing | The views |

It uses Stet's look, tabs, toasts, shortcuts, icons, extra/undo and extra/zoomable. The apple's picture isn't zoomable, since a drag there guides the knife. A refusal is a line under the picture and not a toast, so that repeated tries don't pile up. There are no tooltips, since the tools are labeled.
