# Reviews

## 2027-01-09, at 04397d4

Two small bugs. I saw none of the rules that README.md calls proved broken.

### Bugs

**1. An old save that's in April says that no tree fell, when one did.**
- Input: with the last build before trees bore (e3713bf), play to April. I used seed 0 and year 1, with two acorns, a hazelnut, a pine nut and a mushroom on each autumn visit. Open that save in today's page.
- Right answer: Her year names the tree that fell, or at least doesn't deny it. The forest's record may leave out a tree that has rotted away, but the year's story has to be true.
- What it did: Her year says "No tree fell.", while Field notes, in the next tab, says "A gale fells the crooked oak." All 13 April saves that I tried from before trees bore were denied their gale in this way. It lasts for that one April.

**2. Holding P a moment too long can leave the wood running.**
- Input: while a jay is watching, hold P until the key repeats, which takes about half a second, and let go.
- Right answer: the wood is paused, as it is after a tap of P, or after holding Enter on the Pause button.
- What it did: Pause flips at every repeat. After one repeat or three, she dug on and the time to whistle ran out. After none or two, she stayed still.

### For the owner to decide

- **Two windows can lose a clap,** as README.md says. Clap in one and Whistle in the other, forced into the same instant, lost the clap in 3 of 15 tries. With both windows running and C pressed at a random time, none of 25 was lost.
- **A browser that crashes loses the latest play,** which README.md doesn't say. I played October, came back in November, and killed Chromium three seconds later. It reopened at the start of October, with no warning. Stet's guide puts the loss at up to a minute.
- **A save whose trees' counts were edited loads,** as README.md says, and the forest's record shows the false total. That can only mislead whoever edited it.

### What I tried

- **The rules,** for about 2,500 years of play, with no food, the most food and random play. None of 1,768 claps changed the ledger, lost its hole to a jay or came second in a visit. No two trees shared a name, she never ran out of ground, and two good clues with no fallen third always led her to the hole. The largest forest had 50 trees.
- **The page,** in Chromium: fourteen years by mouse and keys, widths from 320 to 1920, double taps on a phone, held keys, keys behind a dialog, backing out of a new wood, and sorting the forest's record. A 200-year wood ran at about 50 frames a second, and opened each record in a quarter of a second.
- **Saves:** 259 from three older builds, all of which loaded. Also two windows at once, one unreadable save after another, both of which were kept, and full storage, which the page warns of.
- **What's called proved.** In a copy, I stopped trees of ten years or more from ripening, and made all of a visit's picked nuts name the first tree. The claims of crops.stet and `autumn.leave` were still proved, and crops.tests caught each slip. So those two things are only tested.

## 2027-01-09, a second review, at 60e7024

This one looked mostly at the picture, at pointing and at touch. Three small bugs, all seen in Chromium. I saw no save lost, and none of the proved rules broken. The code hasn't changed since the review above, so its two bugs stand.

### Bugs

**1. Tapping a buried nut to see its rings can use up the visit's one brush.**
- Input: seed 3, year 1. Leave an acorn, a hazelnut, a pine nut, an acorn and a mushroom on each autumn visit, and don't help her. In January, on a phone, tap the middle of the acorn that lies behind the Hedgehog, at (145, 492) of the picture's 1000 by 620.
- Right answer: its rings show, as they do for any other nut, and the brush is still yours. A tap is the only way to point on a phone, and the nut is well clear of the hump.
- What it did: "You brush the snow off the Hedgehog.", and every Brush link went, with no way back. She ended the visit on 7 meals, where brushing the Toad gives 8. A mouse click on such a nut brushes too, though no "Brush" label shows beforehand.
- How often: by the page's distances, 134 of 900 first-year winter visits had such a nut. In 42 of those, another landmark would have given her more meals on that visit.

**2. After the browser resets its graphics, the picture is a smear for the rest of the visit.**
- Input: with the canvas drawn by the GPU process, restart that process during a visit, as a driver's reset does. I used DevTools' `Browser.crashGpuProcess`, with SwiftShader for the GPU. The canvas got `contextlost`, and then `contextrestored`.
- Right answer: the glade is drawn as before, once the browser has restored the canvas.
- What it did: the sky, the ground and every tree were gone, and nothing was rubbed out between frames. The squirrel, the jay and the leaves left trails, and the rings filled in solid. Play went on, and the picture came back with the next month.

**3. One memory's rings can stick on the picture, and stand in for the one that she's following.**
- Input: in the same January, click the tab Her memory, and rest the mouse on the fifth memory. Press the right arrow to open Field notes, and then move the mouse away.
- Right answer: the rings go, since nothing points at that memory. Pointing at a tree tells its story, and her search shows her own rings.
- What it did: the fifth memory's ring and crosses stayed, and were shown while she searched for the first. Pointing at the crooked oak told nothing. It was right again once that visit was over.

### For the owner to decide

- **A phone on its side can't show the whole picture.** At 844 by 390 it's 513 pixels tall. With Whistle and Clap in view, its top half is off the screen, and so is a jay that perches there. In a laptop's window of 1280 by 590, the buttons start below the fold.
- **The letter keys go by the letter that's typed.** With a Russian layout, the C key didn't clap. The button still works.

### What I tried

- **Old saves:** the save after every step of 400 years, from each of four older builds (bd0f3f3, adb65ce, e3713bf and 1f67dd8). All 257,350 loaded, and played on to the next September. That was through the rules, without the page.
- **Rules that are only tested,** against a checker of my own, for 400 years: the order and number of picks on 1,174 visits, the landmark and hops in 6,980 notes, that each of 564 thefts was from the watched hole, the kits and seedlings, and that every mushroom is eaten or goes moldy. Each of 1,997 holes that she dug while she saw a jay was left empty. All agreed.
- **The page,** for about 50 years of random clicks, taps and keys at ten times the speed, half of it on a phone with reduced motion. Nothing panicked, and the ledger always matched the save.
- **The browser:** blocked storage, which the page warns of; Back to a page that another window had overtaken, which catches up; and a tab of an older build left open, which warns and can't overwrite the newer save. Also dark mode, short windows, Caps Lock, the number pad, and keys after the focused button has gone. Clap kept its place through a jay's raid at five widths.
