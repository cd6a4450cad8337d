# Reviews

## 2027-01-09, at 04397d4

Two small bugs. I saw none of the rules that README.md calls proved broken.

### Bugs

**1. An old save that's in April says that no tree fell, when one did.**
- Input: with the last build before trees bore (e3713bf), play to April. I used seed 0 and year 1, with two acorns, a hazelnut, a pine nut and a mushroom on each autumn visit. Open that save in today's page.
- Right answer: Her year names the tree that fell, or at least doesn't deny it. The forest's record may leave out a tree that has rotted away, but the year's story has to be true.
- What it did: Her year says "No tree fell.", while Field notes, in the next tab, says "A gale fells the crooked oak." All 13 April saves that I tried from before trees bore were denied their gale in this way. It lasts for that one April.

**2. Holding P a moment too long can leave the wood running.**
- Input: while a jay is watching, hold P until the key repeats, which takes about half a second, and let go.
- Right answer: the wood is paused, as it is after a tap of P, or after holding Enter on the Pause button.
- What it did: Pause flips at every repeat. After one repeat or three, she dug on and the time to whistle ran out. After none or two, she stayed still.

### For the owner to decide

- **Two windows can lose a clap,** as README.md says. Clap in one and Whistle in the other, forced into the same instant, lost the clap in 3 of 15 tries. With both windows running and C pressed at a random time, none of 25 was lost.
- **A browser that crashes loses the latest play,** which README.md doesn't say. I played October, came back in November, and killed Chromium three seconds later. It reopened at the start of October, with no warning. Stet's guide puts the loss at up to a minute.
- **A save whose trees' counts were edited loads,** as README.md says, and the forest's record shows the false total. That can only mislead whoever edited it.

### What I tried

- **The rules,** for about 2,500 years of play, with no food, the most food and random play. None of 1,768 claps changed the ledger, lost its hole to a jay or came second in a visit. No two trees shared a name, she never ran out of ground, and two good clues with no fallen third always led her to the hole. The largest forest had 50 trees.
- **The page,** in Chromium: fourteen years by mouse and keys, widths from 320 to 1920, double taps on a phone, held keys, keys behind a dialog, backing out of a new wood, and sorting the forest's record. A 200-year wood ran at about 50 frames a second, and opened each record in a quarter of a second.
- **Saves:** 259 from three older builds, all of which loaded. Also two windows at once, one unreadable save after another, both of which were kept, and full storage, which the page warns of.
- **What's called proved.** In a copy, I stopped trees of ten years or more from ripening, and made all of a visit's picked nuts name the first tree. The claims of crops.stet and `autumn.leave` were still proved, and crops.tests caught each slip. So those two things are only tested.
