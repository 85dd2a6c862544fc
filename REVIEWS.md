# Reviews

## 8 January 2027, of c7e593c

Two bugs, both hard to come by in everyday use. None was found in the order of started steps, the weeks or the deadlines.

### What was tried

All of it was in Chromium, on the built site.

- The ticket's six cases.
- 400 random maps with forks, goals, entries and deadlines, against a separate model, and again after a shortcut and a tick. The order, totals, shared steps, map numbers, Within reach, weeks, verdicts, paces, offers and delays all agreed.
- Odd hours and dates, four time zones, a new week and year on an open page, double clicks, keys in dialogs, and removing and undoing entries.
- Files that were empty, cut short, repeated or oddly named, full storage, two tabs, and a tab that missed a save.
- Maps of 200 to 2,000 skills, with 3,000 entries. A tick took 0.15 s on 200 skills, 0.7 s with 200 goals, and 1.6 s on 2,000 skills.

### Bugs, worst first

**1. One wrong letter in a field's name loses that part of a map, with no notice.**

- Input: in fresh Cooking, log 1 h on Kneading and 2 h on Heat control, which leaves 59 h. In the storage key `library`, change the first `"practice"` to `"practce"`. Reload, and tick a step.
- Right answer: the notice that something couldn't be read, offering the text until it's discarded. README.md promises that of a damaged map, and the owner's rule is "unreadable text goes only when I say so".
- What it did: it opened with 62 h, no entries and no notice, and the tick saved over the entries. A copy was left under the key `library.replaced`, which the page never mentions or offers. The same slip in `"known"` or `"goals"` loses every tick or every goal.
- A file that's been edited by hand goes the same way. This one, with `need` for `needs`, is imported without a word as "2 h to go, in 1 step", with Jam and no Bread. Spelled right, it's 3 h in 2 steps.

      {"id":"t","name":"Toast","goals":[{"skill":"j","color":1}],"graph":{"skills":[
        {"id":"b","name":"Bread","hours":1},
        {"id":"j","name":"Jam","hours":2,"need":[{"options":["b"],"chosen":"b"}]}]}}

**2. In a tab that has missed another's edit, picking a branch can switch a different fork.**

- Input: the goal Tart (1 h) needs Apple (1 h, chosen) or Berry (5 h), and also Cream (9 h, chosen) or Berry. Dough (1 h) is on the map too. Open two tabs, and keep the second from hearing of saves (here its `storage`, `focus`, `visibilitychange` and `pageshow` events were blocked). In the first, edit Tart to need Dough as well, which makes 12 h. In the second, pick Berry in the Cream fork, where it says "−4 h in all".
- Right answer: 8 h, with Berry in place of Cream, or else no change and a word of why. README.md says that a change is made to the newest saved copy "even in a tab that hasn't heard of that", and that the page never switches a fork unasked.
- What it did: it switched the Apple fork to Berry and left Cream chosen, for 16 h, and said nothing.
- Where the forks share no option, the pick is dropped in silence. In Cooking, make Ramen broth need Knife skills in the first tab, and pick Dashi in the second: it stays on Chicken stock.

### For the owner to decide

README.md names each of these gaps, and each was seen.

1. **A started step for a later goal isn't brought to the front, even if it's within reach.** In Cooking on 3 March, tick Heat control and log 2 h on Sautéing. It has 1 h left, but it's step 9 of 13, in the week of 10 May. That's the ticket's own complaint, and the page doesn't say why.
2. **A started step that waits holds back one that needn't.** Log on Kneading, and it's step 1. Log on Pressure cooking too, and Kneading drops to step 3, behind Heat control, which hasn't been started. Practice on Rolled pasta alone makes it step 5, behind three steps that it doesn't need.
3. **A tab from before entries and deadlines erases them.** With that release open in one tab, an hour was logged in a new one. One tick in the old tab removed the entry, and neither tab said so.

The owner has already accepted that a killed browser loses the latest changes, and that a search that's cut short can miss a shorter plan. Both happened: an entry logged just before the kill was gone, and on 14 forks a saving of 15 h that took two switches got only "There may be a shorter plan".

README.md doesn't say that if two tabs save in the same instant, one change is lost. That happened in 20 tries of 20, but it took a script to time it.
