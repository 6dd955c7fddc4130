# Reviews

## 8 January 2027, after the outflow limit (3e1df90)

I tried the built page in Chromium, and found one bug. It's in pasting an inflow, and not the limit.

### Bug: a pasted inflow with a space in its thousands hides a flood

- **Input.** Choose New, "A river of your own". Select Town, and set its threshold to 1000. In its
  inflow, paste the four cells `800`, `1 200`, `1 500` and `800`, and press Enter. The spaces are
  ordinary ones, as in a table that's written in SI style. The cells can be a row (tabs), a column
  (lines), or divided by semicolons.
- **Right answer.** Either 800, 1200, 1500 and 800, which gives "Town floods for 13 hours", or a
  refusal with a reason. A figure belongs to the hour of its own cell. The page already refuses
  `1,200`, and `1 200` with a no-break space, since a wrong guess could hide a flood.
- **What it did.** It took six figures, 800, 1, 200, 1, 500 and 800, with no message, and said "No
  town floods this week" and "Never above 1,000 m³/s". The field then reads `800 1 200 1 500 800`,
  which looks like what was pasted. Later figures come six hours late for each cell that's split.
  Likewise `900`, `1 000`, `1 050`, `900` became 900, 1, 0, 1, 50, 900. Two pasted columns, of hours
  and flows, are also taken as one list of flows.

### For the owner to decide

README.md allows each of these, but each could hurt a forecaster. Unless it says otherwise, the week
begins on Monday 1 March 2027, Upper holds 20 million m³ and flows in 4 h to Ford, whose threshold
is 180, and there's no inflow or smoothing.

1. **A flood just after the week gets no warning, unless it's a release's water.** Upper is full, is
   30 h from Ford, and its inflow rises to 400 by Sunday 06:00. The page notes the spill, but says
   "No town floods this week", and rates a small release safe. After "Next day", Ford floods from
   Monday 09:00. Should a spill or an inflow that's on its way get a notice, as a release does?
2. **A spill passes the limit,** though the ticket says that a dam lets out no more in any hour.
   Upper is full, with an inflow of 300, a steady outflow of 10, a limit of 150 and a block of 200
   for 5 h. It says "Held to 150 m³/s for 5 h" while Ford gets 300. The spill has its notice, and
   Ford its warning. SPEC.md says that a full reservoir spills, so I'd keep this.
3. **A new plan can begin with water that its dam never had.** Upper holds 1,000,000 m³ (5%), has a
   steady outflow of 200 and is 30 h from Ford. The week begins with 21,600,000 m³ in transit, and
   Ford is warned for 31 hours.
4. **The limit can get all the blame when the water isn't there either.** Upper is 5% full, with no
   steady outflow, a limit of 50 and a block of 200 for 5 h. The panel says "The dam's limit leaves
   it 2,700,000 m³ short." With no limit, it would still be 2,600,000 m³ short.
5. **A flood can be all one release's water, and not name it.** A, 200 for 4 h, reaches an empty
   lower dam just as that dam's block B, also 200, lets it out. Ford's peak says "Release B, 100%".
6. **New or Open, and then a reload, loses a plan that wasn't saved to a file,** with the water that
   it carried. Nothing asks first, and the message says only that Undo brings it back.
7. **Removing a place can bring a flood forward with no message.** Two stretches of 48 h become one
   of 72, and Ford's warning moves from Friday 10:00 to Thursday 10:00.

### What I tried, and found right

- About 300 generated rivers of 1 to 12 places, with limits and without, for four days each, with
  edits and a reload between. I compared the CSV and the notices with a model of my own that does no
  rounding. Flows were within 0.06 m³/s, and levels within 48 m³. Warnings, held hours and
  shortfalls agreed, and the account and the peaks' shares added up.
- The ticket's cases 1, 3 and 4, with their safe starts.
- About 5,000 random clicks, entries, keys and drags. Nothing panicked, and undoing them all,
  redoing them and reloading each gave the right plan.
- Odd numbers and names, in English, German and French. Entries ended by Escape, Undo, Save or "Next
  day". Dates from the year 1 to 9999.
- Files that were cut short, empty, doubled, opened twice or had a bad limit. Two tabs, going back
  to a tab after another had moved the week on, and full storage.
- A plan of 12 places and 26 releases, at the largest flows and smoothings. An edit or "Next day"
  takes under a second, and rating all 168 starts takes 20 s, in the background.

## 8 January 2027, a second look (8c7627e)

I looked where the review above didn't: touch, small windows and the hours that water left. I found
two bugs in the built page, in Chromium. Touch was Chromium's emulation, and not a real tablet. The
pasted inflow above is still open. Both cases begin from the first example, in the week of Friday 8
January 2027, with the page scrolled to the top.

### Bug 1: on a tablet, one tap on a block can delete it

- **Input.** Use a touch screen of 1024 × 768. Delete B. Select Saltmarsh, choose "Branch above" and
  "A dam", and add a release there. That's B again, so set it to Mon 12:00, for 12 h, at 420 m³/s.
  Reload, and close the peak's panel. The page says "Saltmarsh floods for 7 hours". Tap the new
  block once, at (628, 740).
- **Right answer.** The block is selected, and the plan stays as it is, as with a mouse's click.
- **What it did.** The release was deleted with no message, and the page said "No town floods this
  week". The tap was also taken as a press of "Delete", in the sheet that it had just opened. Undo
  brings the block back, but not after a reload.
- **When.** The tap has to be where that button will appear, here about x 599–684 and y 719–755.
  Taps of 40 to 350 ms all did it. It didn't happen at a width of 1400, or when that release was the
  last to have had its starts rated.

### Bug 2: pulling a block's top edge up can cut its flow, and clear a flood

- **Input.** In a window of 1024 × 768, press the top edge of B (170 m³/s) with the mouse, pull it
  up 10 pixels, and let go.
- **Right answer.** B is 195 m³/s, and "Kingsbridge floods for 12 hours", as in a window that's 1120
  or 1400 wide. A block's height is its flow, so pulling it up can't lower that.
- **What it did.** The page jumped 58 pixels at the press, B became 60 m³/s, and the page said "No
  town floods this week". That plan was kept. By touch, B became 20, and on a phone of 390 × 800 it
  became 1. A click on that edge that slips one pixel sideways does it too: B became 35.
- **When.** Under 1120 pixels wide, the block has to reach into the lowest two fifths of the window.
  In a wider window, its foot has to be below the window's edge. At 1366 × 650, the same pull took a
  third dam's block from 210 to 95.

### More for the owner to decide

README.md allows both of these.

1. **A start can be safe, and leave a lower dam dry for days.** The week begins on Monday 1 March.
   Upper (20 million m³, 80%, no steady outflow) is 4 h above Lower (10 million m³, 10%, a steady
   outflow of 10), which is 4 h above Ford (threshold 180). There's no inflow or smoothing. With A
   at Upper from Mon 10:00, at 100 for 14 h, Lower lasts until Sun 24:00. Sat 00:00 is rated safe,
   though Lower is then empty by Tue 04:00. Lower does get its notice.
2. **Changing the date moves water that has already left.** Press "Next day" twice in the first
   example, and then step "Week of" on a day. Kingsbridge's warning goes from Sun 03:00 to Mon 03:00
   with no message. A forecaster who enters today's date, in place of pressing "Next day", expects
   the flood a day late. Should a week that carries water say so?

### What I tried, and found right

- Which hours a share left its dam, against a model of my own. I used 25 generated rivers of 3 to 8
  places, with spilling dams on the way, for 12 days each. Blocks were added and changed between
  days, and each day's plan was opened as a file. In 900 selected hours, all 297 shares of releases
  had the right flow, first and last hours and heaviest hour, and none was missing.
- Four time zones, with weeks that have a clock change, a leap day or a new year.
- Two fingers on two blocks. Delete, Undo, Escape and an arrow key during a drag, and letting go
  outside the chart. Pressing blocks on a phone that's scrolled sideways. Keys behind the help.
- Bad entries that are ended by Tab or a click, which all get a message. Names with quotes, formulas
  and emoji in the CSV, and odd words in an inflow.
- A file with a byte order mark, the CSV opened as a plan, and a kept plan that was cut short.
