# Reviews

## 2027-01-09, of d773129

Four bugs, all in which rod the page has chosen or a piece in the Bundle tool is from. None loses saved work, and the first three need two tabs.

### What was tried

The built page, in headless Chromium. Nothing was found in these:

- 111 random recipes of up to six rods and 30 steps, with rods of up to 157 kg, against a separate model of README.md's rules for rolls, jackets, bundles and cuts. Sizes, weights and the tray agreed, and the table added up, also after 138 removals. Undo brought back each diagram, and 84 refusals changed nothing.
- The grams of each flavor for four crossing ropes, against a separate count of the cells.
- 22 removals into "Earlier candies", and five of full rods in a burst, with a reload after.
- A save that's cut short, one with an impossible step, and a browser whose storage is full.
- Ctrl+Z after the focused button is disabled or gone, Enter over and over on "Add a rod", and widths from 320 to 1,400 pixels.

Not tried: other browsers, real touch, a killed browser and the saved picture.

### Bugs

Each begins with "Start blank".

**1. A piece of a removed rod is taken from a different rod, with no warning.**
- Input: on A, press "Half as wide". Add B, press "Half as wide", and squeeze six copies around a cherry rope. Add C, and do the same around a mint rope. Choose A, and add a piece of B in the Bundle tool. In a second tab, remove B. In the first, press "Squeeze together".
- Right: the piece is marked "Gone", and the bundle is refused (README.md, "Removing a rod"). The limit about identical rods doesn't apply, since these differ in their steps and their faces.
- Seen: the piece still says B, and the bundle is made with the mint-centered rod, which was never placed in it.

**2. "Go back to here" in another tab moves the choice and the pieces to the wrong rod.**
- Input: add B, and press "Twice as long" on B and then on A. Press "Cut one" on B. Choose A, and add a piece of B to the six copies in the Bundle tool. In a second tab, press "Go back to here" on figure 3, "Roll B".
- Right: the first tab still has A chosen, and six pieces of A and one of B. No rod was removed and no letter moved, and the two rods never had the same steps.
- Seen: the first tab has B chosen, so the pad and the tools now act on B. The six pieces of A have become B. The piece of B says "Gone" and blocks the bundle, though B is there.

**3. A piece stays "Gone" after another tab undoes the removal.**
- Input: make three rods, with cherry, mint and grape filler. On A, press "Half as wide", and add a piece of B and one of C. In a second tab, remove B, and press Undo. In the first, press "Squeeze together".
- Right: the piece is of B again, and the bundle is made. README.md says that it's refused only until "the removal is undone".
- Seen: B is back, but the piece says "Gone", and the bundle is refused with "A piece is from a rod that's gone". The same happens to a piece of a new rod if the other tab undoes and redoes "Add a rod".

**4. When Redo removes the chosen rod, the wrong rod can be chosen.**
- Input: make five rods, with cherry, mint, grape, lemon and lime filler. Choose B, press "Remove this rod" twice, and Undo twice. Choose A, and then C (grape). Press Redo, which makes grape B, and Redo again, which removes it.
- Right: B (lemon) is chosen. README.md says "If the chosen rod goes, as by Undo, the one that takes its letter is chosen".
- Seen: C (lime) is chosen.

### For the owner to decide

README.md gives the first four. The limits that you've already accepted aren't repeated.

1. **Should a removal say when it changes another rod's sweets?** Press "Half as wide" on A and on B, and on B squeeze six of B and three of A around lemon. On A, press "Half as wide" and "Cut six". Removing B turns A's sweets from 21 mm and 25 g into 30 mm and 50 g, with no message.
2. **Is it acceptable that neither of two rods can be removed?** After that bundle, press "Twice as long" on A instead. A can't go because B has a piece of it, and B can't because of that roll. The only way out is to drop the roll, and every step after it on any rod.
3. **Is it acceptable that closing a tab at once loses a removed rod?** A script pressed "Remove this rod" and closed the tab in the same instant. The removal was saved, "Earlier candies" gained nothing, and the tab that stayed open had no Undo.
4. **Should a tab that slept through a change of rods refuse its next bundle?** With a piece of mint B arranged, the save was replaced, unheard, by one with a new lime B. "Squeeze together" used the lime rod, with no warning.
5. **Should the pieces follow their rods when a removal is taken back from "Earlier candies"?** Arrange pieces of B (mint) and C (grape), remove B, and open the newest earlier candy. Mint is back, but its piece says "Gone", and the grape piece is now mint.
6. **Should one rod have no name at all?** The ticket says that with one rod left, the page stops naming rods. The table's column still says "Rod A", and the rod's small picture says "A".
7. **Should another tab's change empty this tab's Undo?** It does, even if it's just a new filler. Steps that were dropped by "Go back to here" are then lost, since they aren't in "Earlier candies". README.md doesn't say so.

## 2027-01-09, a second review, of 90ca643

Two more bugs, each in a single tab. Neither loses saved work. The code hasn't changed since the review above, and its findings aren't repeated.

### What was tried

The built page, in headless Chromium, mostly where the review above didn't look. Nothing was found in these:

- The downloaded picture, of the first example, of 120 sweets, and of six rods with 34 figures, by eye.
- The pixels of 238 cut faces, from random pinches, bundles, jackets and packings in two flavors, against the table. No share was out by more than 0.14% of the face.
- Emulated touch on a phone's screen: a stroke, a rub, a second finger during a rub, dragging a piece, and removing a rod.
- A browser that's killed just after a removal, one that blocks all storage, the site's data cleared under an open page, and Back to a page that missed another tab's changes.
- About 2,800 random presses on the rods, the Bundle tool, Undo, Redo and the earlier candies. The page never broke, "Center" agreed with the preview's description, and the 39 bundles that were made were as foretold.
- The warning about a candy that wasn't kept, under a flood of other messages, and whether "Remove this rod" slides under a pointer that has just pressed "Add a rod", at 21 widths.

Not tried: other browsers, a real phone, a real GPU and a screen reader.

### Bugs

**1. After the browser's graphics restart, the page is blank, and "Save picture" saves sweets with nothing in them.**
- Input: start Chromium with `--enable-gpu --use-gl=angle --use-angle=swiftshader --enable-unsafe-swiftshader --ignore-gpu-blocklist --enable-gpu-rasterization`, so that it draws canvases as it does with a GPU. Open the page on its first example, and send the DevTools command `Browser.crashGpuProcess`. That stands in for a reset of the graphics driver. Wait until the canvases have had `contextrestored`, and press "Save picture" and then "Twice as long".
- Right: the pictures come back, and the saved one has the 26 strawberry sweets, as it does before the restart. README.md says that the page works everything out from the recipe, which is intact.
- Seen: the pad, the cut face, the rod, the tray and the diagram are empty, and still are 20 seconds later. candy.png is downloaded with no warning, and has 26 clear outlines on the tray, and gray shapes for figures 2 to 11. The roll draws only the rod's shadow. A stroke on the pad brings everything back. Without those flags the page goes blank too, but the saved picture is right.

**2. A piece of a rod that Undo took away is taken from the next rod that's added.**
- Input: press "Start blank" and "Half as wide". Add B, with mint filler. Choose A, and add a piece of B in the Bundle tool. Press Undo twice, and the tool says "Rod B is gone from this recipe." Press "Add a rod", and give it grape filler. Choose A, and press "Squeeze together".
- Right: the bundle is still refused. README.md says that "each piece keeps its rod", that a piece of a rod that's gone is refused, and that a change meant for such a rod "isn't made to another, even one that has taken its letter". It is refused if mint goes by "Remove this rod" in place of Undo.
- Seen: the refusal goes away, and the bundle is made with 167 g of the grape rod, which was never placed in it.

### For the owner to decide

1. **Is a wait of over 20 seconds acceptable for the deepest recipes?** You accepted about 6 for ten nested bundles. On rod B, roll to 5 m and bundle three copies three times, and do all that four times. Roll to 5 m again, and then pinch and "Cut six" in each of six shapes. With no ropes at all, and no GPU, that took 23 seconds to open. Removing the blank rod A froze the page for 13, and Undo for 10.
2. **Should Undo stop at 100 changes?** It does, and neither README.md nor the page says so. Steps that were dropped by "Go back to here" couldn't be had back after 101 changes of filler, and each stroke counts as a change too.
3. **Should a rub stay with its rod, as a stroke does?** Make cherry, mint and grape rods, and remove B. Start rubbing the grape rod, press Ctrl+Z, and let go. The mint rod is rolled to 18.2 cm, and the grape one isn't.
