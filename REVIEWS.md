# Reviews

## 2027-01-08, at 27a7798

**No bug was found,** beyond one blemish: in a window exactly 1051 pixels wide with a scrollbar, the
tile for mobile/android reads "andr…", where README.md says that a tile has room for its name. It's
whole at 1052.

### What was tried

All of it was on the built site, in Chromium.

- **The figures.** About 2,700 random steps over two dozen teams, through the calendar, the scoring,
  the limit, the plan, Fill, the switch, Undo, sorting and paging. After each, the map, the calendar,
  the learners, the loads, the grid, the plan, "Could review" and its sentence were compared with a
  separate model of the rules. None differed.
- **Replacing work and getting it back.** Clear all, Empty and Invent another team in a row, double
  clicks on Clear all, Invent another team and Undo, and an offer of Undo that runs out.
- **Saving.** Two real tabs, going Back to the page after another tab had edited it, full storage
  (the page warns), a save that's cut short, and one that names strangers.
- **Layout.** Twelve teams at 20 widths from 320 to 1920, with scrollbars, and with everyone in or
  away. Neither table cut off a figure. Also dark mode, the focus after Add and Remove, and odd text
  in the search.
- **The claims.** In a copy, the plan was made to hold every entry after the fourth as too late, and
  to list open weeks and offers as if it had no entries. All 124 claims were still proved. So
  README.md now says that putting the plan together is only tested.

### For the owner to decide

These aren't bugs, but each could mislead someone. Each starts from a first visit.

1. **The plan can't help a change whose author is its folder's only reviewer.** Press Fill. The week
   of Jul 26 has no uncovered folder, and yet "84 of these would be stuck", such as Idris's #1397 in
   infra/alerts. All 84 are stuck only because authors don't count, which is README.md's open
   question. The brief supports that reading. If it stands, should the plan offer learners there?
2. **Teaching adds nothing to a workload.** Press Fill. Idris, whose workload of 19 is already over
   the limit of 15, is given six lessons to teach, four of them in the week of Jul 5. That's as the
   plan's ticket asks, but the page doesn't warn of it.
3. **A week's suggested learner may be one whom the plan refuses.** On Jul 12, Left uncovered suggests
   Priya for server/store/cache, "before Jul 12". The plan says "Nobody else can cover it in time and
   within the limit", since she needs two lessons and there's one week. She's still suggested after
   Fill, which takes her planned workload to the limit. Both panels follow settled rules.
4. **A save that can't be read is replaced without a word.** With the saved text cut short, the page
   opens as on a first visit, with the sample's vacations and no plan. The next save keeps the old
   text under "plan.unread" in the browser's storage, but the page never says so. Nothing on the
   page was seen to write such a save.
