# Reviews

## 2027-01-08, at 27a7798

**No bug was found,** beyond one blemish: in a window exactly 1051 pixels wide with a scrollbar, the
tile for mobile/android reads "andr…", where README.md says that a tile has room for its name. It's
whole at 1052.

### What was tried

All of it was on the built site, in Chromium.

- **The figures.** About 2,700 random steps over two dozen teams, through the calendar, the scoring,
  the limit, the plan, Fill, the switch, Undo, sorting and paging. After each, the map, the calendar,
  the learners, the loads, the grid, the plan, "Could review" and its sentence were compared with a
  separate model of the rules. None differed.
- **Replacing work and getting it back.** Clear all, Empty and Invent another team in a row, double
  clicks on Clear all, Invent another team and Undo, and an offer of Undo that runs out.
- **Saving.** Two real tabs, going Back to the page after another tab had edited it, full storage
  (the page warns), a save that's cut short, and one that names strangers.
- **Layout.** Twelve teams at 20 widths from 320 to 1920, with scrollbars, and with everyone in or
  away. Neither table cut off a figure. Also dark mode, the focus after Add and Remove, and odd text
  in the search.
- **The claims.** In a copy, the plan was made to hold every entry after the fourth as too late, and
  to list open weeks and offers as if it had no entries. All 124 claims were still proved. So
  README.md now says that putting the plan together is only tested.

### For the owner to decide

These aren't bugs, but each could mislead someone. Each starts from a first visit.

1. **The plan can't help a change whose author is its folder's only reviewer.** Press Fill. The week
   of Jul 26 has no uncovered folder, and yet "84 of these would be stuck", such as Idris's #1397 in
   infra/alerts. All 84 are stuck only because authors don't count, which is README.md's open
   question. The brief supports that reading. If it stands, should the plan offer learners there?
2. **Teaching adds nothing to a workload.** Press Fill. Idris, whose workload of 19 is already over
   the limit of 15, is given six lessons to teach, four of them in the week of Jul 5. That's as the
   plan's ticket asks, but the page doesn't warn of it.
3. **A week's suggested learner may be one whom the plan refuses.** On Jul 12, Left uncovered suggests
   Priya for server/store/cache, "before Jul 12". The plan says "Nobody else can cover it in time and
   within the limit", since she needs two lessons and there's one week. She's still suggested after
   Fill, which takes her planned workload to the limit. Both panels follow settled rules.
4. **A save that can't be read is replaced without a word.** With the saved text cut short, the page
   opens as on a first visit, with the sample's vacations and no plan. The next save keeps the old
   text under "plan.unread" in the browser's storage, but the page never says so. Nothing on the
   page was seen to write such a save.

## 2027-01-08, at 34130b2

**Two small bugs were found, both in the layout.** No figure was wrong.

### Bugs

1. **With a larger font, the changes lose their last columns on a laptop.** Set Chromium's font size
   to 20 ("Large"), and make a first visit at 1280 by 720. README.md says that the table must always
   show all of its figures, on a phone and on a laptop. It ends at "Could review", and has to be
   scrolled 241 pixels sideways for "Files here" and "Days ago", which it's sorted by. It also
   overflows at 320, 360, 1080, 1366 and 1440. With the same font, the loads cut off "Workload" at
   320, and 11 of the 27 tiles cut their names short at 1080. At the usual size of 16, both tables
   fit.
2. **On the narrowest phone, the grid's totals run together.** Make a first visit at 320 pixels wide,
   with the usual font. Each total of "Who reviews whom" should be readable under its column: 149,
   293, 141 and so on. The row reads "95 115 99 149293141112129161105130 57". They're apart at 360.

### What was tried

All of it was on the built site, in Chromium, where the first review hadn't looked. The claims were
read, but what README.md calls proved wasn't checked again.

- **Touch and the keyboard.** Taps and a double tap on Add, Scoring on a phone that's on its side,
  Tab from the top into the plan, dragging the limit, and "Plan the learning" with Back and a reload.
- **The browser's settings.** Larger fonts, forced colors, blocked storage (the page warns), both
  checklists on the real clipboard, and a clipboard that refuses.
- **Saves.** One from before the learning plan, and storage that another tab clears.
- **The tables.** Sorting the loads by a column that then goes, and a new team while on the last
  page. All 1,400 changes at 100 a page, and each column's sort, at 11 widths round the layout's
  breaks, also with the scoring that names the most people.
- **Many teams.** 300 in a row, before and after Fill. None panicked, the panels' counts agreed, and
  no suggested learner was away or over the limit.
- **Speed.** A click takes about 0.1 s. With the processor slowed six times, the slowest took 1 s.

### For the owner to decide

The first review's four still stand. Each of these starts from a first visit.

1. **Invent another team doesn't say that it empties the plan.** Press Fill, and then Invent another
   team. The notice says only "Here's another team.", and the plan is out of sight at the foot of the
   page. One tick in the new calendar ends Undo, and the 14 entries are gone for good. That follows
   the settled rules, but should the notice mention the plan?
2. **Scrolling by key can leave the map faded.** Tick Idris with the mouse, move the pointer to the
   map, and press the down arrow, Page Down or Shift. The map picks out Idris's folders as if you'd
   tabbed to the name. That fades 19 tiles, including 6 of the 10 uncovered ones, and they stay so
   until you click elsewhere or point at another name.
3. **With forced colors, as in a high contrast theme, the map has no levels.** Every tile is white,
   with no stripes, and the legend has no colors. Wren, who's only suggested for mobile/android, has
   no cap or outline there, and so looks like its reviewer. The selected folder's name under the map
   is black on dark blue.
4. **Selecting a folder forgets how the changes were sorted.** Sort by "Could review" with 100 rows a
   page, and click mobile/android. The table is back to "Days ago" and 10 rows, so looking for stuck
   changes folder by folder means sorting each time.
5. **A phone can't show which files a change touched.** They're only in the tip of "Files here",
   which is underlined there too, but neither a tap nor a long press opened it.
