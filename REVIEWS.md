# Reviews

## 8 January 2027, after the outflow limit (3e1df90)

I tried the built page in Chromium, and found one bug. It's in pasting an inflow, and not the limit.

### Bug: a pasted inflow with a space in its thousands hides a flood

- **Input.** Choose New, "A river of your own". Select Town, and set its threshold to 1000. In its
  inflow, paste the four cells `800`, `1 200`, `1 500` and `800`, and press Enter. The spaces are
  ordinary ones, as in a table that's written in SI style. The cells can be a row (tabs), a column
  (lines), or divided by semicolons.
- **Right answer.** Either 800, 1200, 1500 and 800, which gives "Town floods for 13 hours", or a
  refusal with a reason. A figure belongs to the hour of its own cell. The page already refuses
  `1,200`, and `1 200` with a no-break space, since a wrong guess could hide a flood.
- **What it did.** It took six figures, 800, 1, 200, 1, 500 and 800, with no message, and said "No
  town floods this week" and "Never above 1,000 m³/s". The field then reads `800 1 200 1 500 800`,
  which looks like what was pasted. Later figures come six hours late for each cell that's split.
  Likewise `900`, `1 000`, `1 050`, `900` became 900, 1, 0, 1, 50, 900. Two pasted columns, of hours
  and flows, are also taken as one list of flows.

### For the owner to decide

README.md allows each of these, but each could hurt a forecaster. Unless it says otherwise, the week
begins on Monday 1 March 2027, Upper holds 20 million m³ and flows in 4 h to Ford, whose threshold
is 180, and there's no inflow or smoothing.

1. **A flood just after the week gets no warning, unless it's a release's water.** Upper is full, is
   30 h from Ford, and its inflow rises to 400 by Sunday 06:00. The page notes the spill, but says
   "No town floods this week", and rates a small release safe. After "Next day", Ford floods from
   Monday 09:00. Should a spill or an inflow that's on its way get a notice, as a release does?
2. **A spill passes the limit,** though the ticket says that a dam lets out no more in any hour.
   Upper is full, with an inflow of 300, a steady outflow of 10, a limit of 150 and a block of 200
   for 5 h. It says "Held to 150 m³/s for 5 h" while Ford gets 300. The spill has its notice, and
   Ford its warning. SPEC.md says that a full reservoir spills, so I'd keep this.
3. **A new plan can begin with water that its dam never had.** Upper holds 1,000,000 m³ (5%), has a
   steady outflow of 200 and is 30 h from Ford. The week begins with 21,600,000 m³ in transit, and
   Ford is warned for 31 hours.
4. **The limit can get all the blame when the water isn't there either.** Upper is 5% full, with no
   steady outflow, a limit of 50 and a block of 200 for 5 h. The panel says "The dam's limit leaves
   it 2,700,000 m³ short." With no limit, it would still be 2,600,000 m³ short.
5. **A flood can be all one release's water, and not name it.** A, 200 for 4 h, reaches an empty
   lower dam just as that dam's block B, also 200, lets it out. Ford's peak says "Release B, 100%".
6. **New or Open, and then a reload, loses a plan that wasn't saved to a file,** with the water that
   it carried. Nothing asks first, and the message says only that Undo brings it back.
7. **Removing a place can bring a flood forward with no message.** Two stretches of 48 h become one
   of 72, and Ford's warning moves from Friday 10:00 to Thursday 10:00.

### What I tried, and found right

- About 300 generated rivers of 1 to 12 places, with limits and without, for four days each, with
  edits and a reload between. I compared the CSV and the notices with a model of my own that does no
  rounding. Flows were within 0.06 m³/s, and levels within 48 m³. Warnings, held hours and
  shortfalls agreed, and the account and the peaks' shares added up.
- The ticket's cases 1, 3 and 4, with their safe starts.
- About 5,000 random clicks, entries, keys and drags. Nothing panicked, and undoing them all,
  redoing them and reloading each gave the right plan.
- Odd numbers and names, in English, German and French. Entries ended by Escape, Undo, Save or "Next
  day". Dates from the year 1 to 9999.
- Files that were cut short, empty, doubled, opened twice or had a bad limit. Two tabs, going back
  to a tab after another had moved the week on, and full storage.
- A plan of 12 places and 26 releases, at the largest flows and smoothings. An edit or "Next day"
  takes under a second, and rating all 168 starts takes 20 s, in the background.
