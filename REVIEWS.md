# Reviews

## 2027-01-08, of ffe0004

I drove the built page in Chromium, and found two bugs, both small.

### What I tried

- 1,001 random ornaments, with lurching widths, up to 200 cutouts, the hole, and every Sheet and Print size. I measured each saved file with a script of my own. No cuts crossed, the size was as the page said, the tie was never less than it said, and the hole was 4 mm across or was said to have no room.
- Six more printouts, from a phone's screen in dark mode or a desktop's, of up to 42 pages. Joined, they had the saved file's cuts. The largest wreath that I tried, 12 copies of 240 W's at 150 cm, took 6 s to print to PDF.
- Emoji, accents, other scripts, control characters, a full field and an input method.
- Paring by hand, cutting and mending, Undo by button and by key, a second tab and then Back, and a damaged saved design.

### Bugs, worst first

**1. An input method can erase words that were already in a nearly full field.**
- Input: write 228 a's and then " love Mum", which makes 237. At the start of the field, compose "darling" with an input method. Without finishing it, move the caret back to just after its "d". Then click the Ornament tab, or reload. I sent the composition by DevTools' `Input.imeSetComposition`, and had no real input method.
- Right answer: "daraaa… love Mum". README.md says that an edit takes what fits, "and the words that were already there stay". The page gives just that if the input method finishes the word itself.
- What it did: the field and the saved design became "arlingaaa… love ". "Mum" was gone, with no notice. Undo brings it back after the click, but a reload forgets the steps.

**2. On the Ornament and Wreath tabs, Fill the gaps refuses without a word.**
- Input: on a first visit, go to either tab and press Fill the gaps twice. Or, on the Ornament tab, with "Hi" at a Width of 7.0 mm throughout, press it four times.
- Right answer: the page says why, as it does on the Apple tab with "There’s no gap left that’s large enough." README.md says that a refusal is a line under the picture.
- What it did: the second press changed nothing and said nothing. With "Hi", the fourth press stopped at the limit of 200 after adding two leaves, and said nothing either.

### For the owner to decide

README.md allows the first two.

- **The ornament can hang by 0.3 mm of paper.** Write "I love you", set Width to 10.5 mm, and tick the box, on one sheet of A4. The hole leaves 0.31 mm between it and the ribbon's edge, and the page says to hang it by the hole. Its only warning is the usual one, that the holes are too fine to snip. Should the hole always leave 0.8 mm?
- **The hole can be in the lower coil,** so that the ornament hangs the other way up. Write "I love you", pare four fifths of the way down at 7.0 mm, set Width to 25.0 mm, and tick the box. On one sheet of A4 the hole is at 237 and 161 mm, in the heart of the lower coil. Should the page say that it's not at the top, or leave it out?
- **Typing while the knife runs makes two steps of Undo for each key.** Press Pare and type 18 characters, and it takes 36 presses of Undo to get the old words back. Undo keeps 200 steps. Should those be one?
- **Outline only is forgotten on a reload,** unlike the other choices under Keep it. Should it be kept?

## 2027-01-08, of 2fd240c

A second look at the same code, where the review above didn't go. I found two more bugs, both small and both in Undo. The two above still stand.

### What I tried

- 81 sessions of 60 random actions each, with Chromium's own mouse and key events, at three window sizes. None gave an error. After each, Undo went back to the sample, and Redo and a reload each gave the same ornament and figures.
- The page's Undo mixed with the field's own, Undo after a button has disabled itself, and sliders moved by touch.
- 14,784 cutouts on 1,500 peels of lurching widths, most at the hems or the tips, in a test that I didn't commit. Each was cut where its preview was. Mending one moved no other mark, and a new width moved no mark behind the knife.
- Pointing at 300 places on a whole and a pared apple. The ring was always under the pointer.
- Storage that's full, which the page reports, and storage that's refused, which it survives. Letting go of the knife outside the picture, or with two buttons down. Printing while the "Saved" notice shows. A screen 320 pixels wide, and high-contrast colours.
- 120 words and 200 pips on the thinnest peel. Paring took 34 s, and a key took 0.07 s with a wreath of 12 showing.

### Bugs, worst first

**1. After the Undo button, Ctrl+Z in the field can double the sentence, or lose the one that was undone.**
- Input: on a first visit, type "I love you" over the sample. Select it all and press Backspace. Press the Undo button, which brings it back. Click in the field, and press Ctrl+Z.
- Right answer: some earlier wording, or no change. Undo should never make words that nobody wrote.
- What it did: the field, the peel and the saved design became "I love youI love you". The Undo button takes that back.
- Input: on a first visit, type "I love you" over the sample, and press the Undo button. Click in the field, and press Ctrl+Z.
- Right answer: no change, since there's nothing left to undo, and Redo still brings back "I love you".
- What it did: the words stayed, but the half-pared apple became whole, and Redo was disabled. No presses of Undo, Redo, Ctrl+Z or Ctrl+Shift+Z got "I love you" back.

**2. One Undo can take back what was done with two controls.**
- Input: on a first visit, click the Width slider at about 9 mm. Hold the apple for a second, let go, and press Undo. It happens by mouse and by touch, though not when I had typed new words first.
- Right answer: the paring is undone and the width stays, as happens with the Pare button. README.md says that "Undo takes back what was done with one control."
- What it did: both were undone, and Width went back to 20.5 mm.
- Likewise on the Wreath tab by touch, which I emulated: slide Copies to 12, slide Swirl to near 0, and tap Undo. Swirl went back to 48, and Copies to 8 as well. With a mouse, Copies stays at 12.

### For the owner to decide

- **Ctrl+Y isn't Redo, and can change the words from outside the field.** Paste "Hello", type " mum", and press Ctrl+Z in the field. Press Pare and Pause, then Ctrl+Z and Ctrl+Y. The paring stays undone, and " mum" comes back. Should Ctrl+Y be Redo, as it usually is on Windows?
- **In high-contrast colours, the papers that aren't chosen are three empty rings.** Should they keep their colours?
