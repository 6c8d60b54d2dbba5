# Reviews

## 2027-01-08, of ffe0004

I drove the built page in Chromium, and found two bugs, both small.

### What I tried

- 1,001 random ornaments, with lurching widths, up to 200 cutouts, the hole, and every Sheet and Print size. I measured each saved file with a script of my own. No cuts crossed, the size was as the page said, the tie was never less than it said, and the hole was 4 mm across or was said to have no room.
- Six more printouts, from a phone's screen in dark mode or a desktop's, of up to 42 pages. Joined, they had the saved file's cuts. The largest wreath that I tried, 12 copies of 240 W's at 150 cm, took 6 s to print to PDF.
- Emoji, accents, other scripts, control characters, a full field and an input method.
- Paring by hand, cutting and mending, Undo by button and by key, a second tab and then Back, and a damaged saved design.

### Bugs, worst first

**1. An input method can erase words that were already in a nearly full field.**
- Input: write 228 a's and then " love Mum", which makes 237. At the start of the field, compose "darling" with an input method. Without finishing it, move the caret back to just after its "d". Then click the Ornament tab, or reload. I sent the composition by DevTools' `Input.imeSetComposition`, and had no real input method.
- Right answer: "daraaa… love Mum". README.md says that an edit takes what fits, "and the words that were already there stay". The page gives just that if the input method finishes the word itself.
- What it did: the field and the saved design became "arlingaaa… love ". "Mum" was gone, with no notice. Undo brings it back after the click, but a reload forgets the steps.

**2. On the Ornament and Wreath tabs, Fill the gaps refuses without a word.**
- Input: on a first visit, go to either tab and press Fill the gaps twice. Or, on the Ornament tab, with "Hi" at a Width of 7.0 mm throughout, press it four times.
- Right answer: the page says why, as it does on the Apple tab with "There’s no gap left that’s large enough." README.md says that a refusal is a line under the picture.
- What it did: the second press changed nothing and said nothing. With "Hi", the fourth press stopped at the limit of 200 after adding two leaves, and said nothing either.

### For the owner to decide

README.md allows the first two.

- **The ornament can hang by 0.3 mm of paper.** Write "I love you", set Width to 10.5 mm, and tick the box, on one sheet of A4. The hole leaves 0.31 mm between it and the ribbon's edge, and the page says to hang it by the hole. Its only warning is the usual one, that the holes are too fine to snip. Should the hole always leave 0.8 mm?
- **The hole can be in the lower coil,** so that the ornament hangs the other way up. Write "I love you", pare four fifths of the way down at 7.0 mm, set Width to 25.0 mm, and tick the box. On one sheet of A4 the hole is at 237 and 161 mm, in the heart of the lower coil. Should the page say that it's not at the top, or leave it out?
- **Typing while the knife runs makes two steps of Undo for each key.** Press Pare and type 18 characters, and it takes 36 presses of Undo to get the old words back. Undo keeps 200 steps. Should those be one?
- **Outline only is forgotten on a reload,** unlike the other choices under Keep it. Should it be kept?
