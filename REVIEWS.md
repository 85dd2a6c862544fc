# Reviews

## 8 January 2027, of c7e593c

Two bugs, both hard to come by in everyday use. None was found in the order of started steps, the weeks or the deadlines.

### What was tried

All of it was in Chromium, on the built site.

- The ticket's six cases.
- 400 random maps with forks, goals, entries and deadlines, against a separate model, and again after a shortcut and a tick. The order, totals, shared steps, map numbers, Within reach, weeks, verdicts, paces, offers and delays all agreed.
- Odd hours and dates, four time zones, a new week and year on an open page, double clicks, keys in dialogs, and removing and undoing entries.
- Files that were empty, cut short, repeated or oddly named, full storage, two tabs, and a tab that missed a save.
- Maps of 200 to 2,000 skills, with 3,000 entries. A tick took 0.15 s on 200 skills, 0.7 s with 200 goals, and 1.6 s on 2,000 skills.

### Bugs, worst first

**1. One wrong letter in a field's name loses that part of a map, with no notice.**

- Input: in fresh Cooking, log 1 h on Kneading and 2 h on Heat control, which leaves 59 h. In the storage key `library`, change the first `"practice"` to `"practce"`. Reload, and tick a step.
- Right answer: the notice that something couldn't be read, offering the text until it's discarded. README.md promises that of a damaged map, and the owner's rule is "unreadable text goes only when I say so".
- What it did: it opened with 62 h, no entries and no notice, and the tick saved over the entries. A copy was left under the key `library.replaced`, which the page never mentions or offers. The same slip in `"known"` or `"goals"` loses every tick or every goal.
- A file that's been edited by hand goes the same way. This one, with `need` for `needs`, is imported without a word as "2 h to go, in 1 step", with Jam and no Bread. Spelled right, it's 3 h in 2 steps.

      {"id":"t","name":"Toast","goals":[{"skill":"j","color":1}],"graph":{"skills":[
        {"id":"b","name":"Bread","hours":1},
        {"id":"j","name":"Jam","hours":2,"need":[{"options":["b"],"chosen":"b"}]}]}}

**2. In a tab that has missed another's edit, picking a branch can switch a different fork.**

- Input: the goal Tart (1 h) needs Apple (1 h, chosen) or Berry (5 h), and also Cream (9 h, chosen) or Berry. Dough (1 h) is on the map too. Open two tabs, and keep the second from hearing of saves (here its `storage`, `focus`, `visibilitychange` and `pageshow` events were blocked). In the first, edit Tart to need Dough as well, which makes 12 h. In the second, pick Berry in the Cream fork, where it says "−4 h in all".
- Right answer: 8 h, with Berry in place of Cream, or else no change and a word of why. README.md says that a change is made to the newest saved copy "even in a tab that hasn't heard of that", and that the page never switches a fork unasked.
- What it did: it switched the Apple fork to Berry and left Cream chosen, for 16 h, and said nothing.
- Where the forks share no option, the pick is dropped in silence. In Cooking, make Ramen broth need Knife skills in the first tab, and pick Dashi in the second: it stays on Chicken stock.

### For the owner to decide

README.md names each of these gaps, and each was seen.

1. **A started step for a later goal isn't brought to the front, even if it's within reach.** In Cooking on 3 March, tick Heat control and log 2 h on Sautéing. It has 1 h left, but it's step 9 of 13, in the week of 10 May. That's the ticket's own complaint, and the page doesn't say why.
2. **A started step that waits holds back one that needn't.** Log on Kneading, and it's step 1. Log on Pressure cooking too, and Kneading drops to step 3, behind Heat control, which hasn't been started. Practice on Rolled pasta alone makes it step 5, behind three steps that it doesn't need.
3. **A tab from before entries and deadlines erases them.** With that release open in one tab, an hour was logged in a new one. One tick in the old tab removed the entry, and neither tab said so.

The owner has already accepted that a killed browser loses the latest changes, and that a search that's cut short can miss a shorter plan. Both happened: an entry logged just before the kill was gone, and on 14 forks a saving of 15 h that took two switches got only "There may be a shorter plan".

README.md doesn't say that if two tabs save in the same instant, one change is lost. That happened in 20 tries of 20, but it took a script to time it.

## 8 January 2027, second review, of d49b359

Six bugs, all in the page around the rules. None loses saved work or makes a plan wrong, but most can be met in everyday use. The code is the same as in the review above, so its two bugs are still open.

### What was tried

All of it was in Chromium, on the built site. Phones and tablets were emulated.

- 30 random sessions of up to 60 actions, against a separate model: adding, editing and deleting skills, picking, ticking, logging, goals, Undo and Redo. The saved map, each branch's cost, the hours that sharing saves, the card's hours, the skills under Opens up and the number of goal lines all agreed. So did the open page with a freshly loaded one.
- Windows from 360 to 1,920 pixels wide, five languages, 40 maps in the menu, and moving goals by mouse, touch and keys.
- Both searches, bad paces, half-typed dates, and names with emoji, Hebrew, markup or 300 letters.
- Export and import with those names, a byte order mark, other encodings and repeated options. Blocked storage, the Back button, and an editor left open while another tab works.

### Bugs, worst first

**1. On a tablet, a branch's name is written down the page, a letter or two to a line.**

- Input: open fresh Cooking at 768 × 1024, and center Alkaline noodles.
- Right answer: "Hand-pulled noodles" can be read, as it can on a phone or a laptop. Picking a branch is what the page is for.
- What it did: the name was 12 pixels wide and 17 lines high. It's 10 lines at 1180 × 820, and 6 on a phone held sideways, at 844 × 390. Even the first screen has "Da / sh / i", in a window of 1120 × 600.

**2. One stray space makes both searches say that a skill isn't there.**

- Input: in fresh Cooking, add a skill, and type "Kneading " in "Needs all of". The space at the end is what a phone's keyboard adds to a suggested word.
- Right answer: Kneading is offered. README.md says that names are compared without the white space at their ends, and the same editor refuses "Kneading " as a name because "Another skill on this map has that name."
- What it did: it said "No skill that it could need has that name." Find a skill says "No matches". A space in front does the same. A skill that was saved with two spaces inside "Heat control" is drawn with one, and neither search finds it by the name that's drawn.

**3. The legend hides the lowest skills of the map.**

- Input: open fresh Cooking at 1366 × 650, and add ten skills that need nothing. Or just open it at 1120 × 600.
- Right answer: every skill shows and can be pressed, since the map is zoomed all the way out.
- What it did: the tenth skill was wholly behind the legend, so it looked as if it hadn't been added. From the seventh on, a press on the new skill's middle does nothing. At 1120 × 600, Sourdough starter and nearly all of Country loaf are hidden, and Coding and Sewing each have a skill covered too. Zooming in and finding the skill brings it out.

**4. If several files are dropped on Import, all but the first are ignored without a word.**

- Input: drop two good map files, A and B, together on "Import a map", as someone moving to a new browser would.
- Right answer: both are imported, or the page says that it takes one at a time.
- What it did: it imported A and closed the dialog, just as when all has gone well. B wasn't imported or mentioned. With a bad file first and A second, it said only "That file isn't a map."

**5. A tick straight after typing a pace can be lost.**

- Input: in fresh Cooking at 1440 × 900, on Friday 8 January 2027, type 10 in "hours a week". Without pressing Enter, click Kneading's box in the study order.
- Right answer: the pace is 10 and Kneading is ticked, for 59 h. That's what happens with 5, 6 or 8.
- What it did: it set the pace, the list jumped up a line under the pointer, and nothing was ticked, which left 62 h. A tap on a phone was lost too, with a pace of 100. No try ticked a wrong step.

**6. "Needs 2 more" is said of a skill that needs one more.**

- Input: in fresh Cooking, edit Ramen broth to need all of Dashi and Heat control, and leave its fork of Chicken stock or Dashi. Center Heat control, and tick it.
- Right answer: Opens up says "Needs 1 more" of Ramen broth, since Dashi meets both of the needs that are left. The page counts Dashi once if Chicken stock is deleted.
- What it did: it said "Needs 2 more". Centering Dashi then said "Comes within reach" of the same skill, and that one tick did bring it within reach.

### For the owner to decide

1. **Should a failed save be reported again once its notice has been dismissed?** With the storage full, an entry brought "Your changes couldn't be saved on this device." A minute after Dismiss, two ticks brought no notice. A reload lost all three, and 51 h went back to 59 h.
2. **Should a new prerequisite send its skill down the study order?** In Cooking, add a skill of 0.5 h before Heat control, which is step 1. The new skill is step 6 and Heat control step 7. Tick the new one, and Heat control is still step 6.
3. **Should an exact name come first in a search?** With JavaScript listed before Java, typing "Java" and Enter picks JavaScript, both as a prerequisite and in Find a skill.
4. **Should Save bring back a skill that another tab has deleted?** With Kneading's editor open, delete it in another tab, and press Save. It comes back without its entries, nothing needs it any more, and the page says nothing.
