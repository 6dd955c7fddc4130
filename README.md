# Reservoir Releases Downstream

This page is a what-if calendar for a river forecaster. She draws each dam's releases as blocks in a
week, and their water arrives at the towns below, delayed and spread out. Two releases that are
harmless alone can meet there as a flood. The page shows when that happens, whose water it is, and
when a release could safely start instead.

It's for trying ideas, so read [what could mislead you](#what-could-mislead-you) before you rely on
an answer.

## Starting it, and clearing a flood

The page is written in Stet, whose pages are experimental, and it has been tried only in Chromium.
Run this from the project's top, and open http://127.0.0.1:8080.

    stet run --watch

1. Choose "New", and then "Two releases that meet". The page opens on today's date, so set "Week
   of" to Monday 1 March 2027. The headline says "Kingsbridge floods for 11 hours".
2. Select the peak marked 402.8 in Kingsbridge's chart. The panel shows that 189.8 of its 402.8 m³/s
   came from release A and 170.0 from release B, and when that water left each dam.
3. Select block B in Heron Dam's chart. A strip under it rates each start, and the panel says "The
   nearest safe start is 10 h later."
4. Press "Move to Wed 04:00". B now runs Wed 04:00–18:00, Kingsbridge's highest peak is 312.2, and
   the headline says "No town floods this week".

From there you can try the rest of the page.

- Drag in a dam's chart to draw a release. You can slide it, pull its edges, use the arrow keys or
  type its figures.
- Select any hour of a town's chart to trace it back, and step through the hours with the arrow
  keys.
- Select a place's name to change its settings, inflow or stretch, or to add a place beside it.
- Point at the calendar, or play the week on the map, to see each hour's readings and account.
- Press "Next day" each morning to move the week on.
- Use "Save" to write the plan to a file, or every hour's figures to CSV.

## What is proved, and what is only tested

The main things that are **proved** are that no water is lost or made up, that it reaches the right
place at the right time, that each dam keeps to its water, its capacity and its limit, and that the
warnings and the ratings of starts follow exactly from the flows. In [the rules](#the-rules) below,
what's proved runs from the word "Proved" to the end of its item.

Those proofs go from the plan to the forecast's figures, and hold for every plan whose forecast runs
to its end. Each is about the week's own 168 hours. None says that the water that a week begins with
in transit is right, since a new plan assumes it, and carrying it over is only tested.

Some things are **checked as the page runs**. No volume is negative. A river has one mouth, no loop
and no repeated id. No steady outflow is above its dam's limit, and each release is in the plan
once, at a dam. Carried water fits its river, which means that the places and stretches are the ones
that it set out on, no reservoir is over its capacity, a release's water came from its own dam, and
no more went on from a place under an upstream name than reached it.

Every other rule is **only tested**, and so are these things:

- All that the page draws, writes and saves is only tested, and so are its gestures and fields. That
  includes putting the proved figures into the headline, the warnings, the account and the CSV, and
  that the fields and buttons go by the proved refusals.
- Only tests show that a forecast always runs to its end, and that a capacity in millions of cubic
  meters is converted rightly.
- Only tests show which hours are peaks, which shares a peak's panel lists and in what order, and
  which hours a share left its dam.
- Only tests show that the search for a safe start tries each start of the selected release.

The claims could share a mistake with the code, so tests also compare flows, shares, levels, water
in transit and the hours that water left with a plain model that does no rounding. They use
generated rivers of 1 to 12 places with up to 26 releases, and allow for the rounding that a
reservoir gathers. On 400 fixed rivers of five places, with flows up to 256 m³/s, there's no such
allowance, and every hour's flow has to be within 72 m³ of the model's. Rivers of five places are
also moved on five days, beside a model that forgets nothing. All are tried with limits and without.

## What could mislead you

- **The model isn't calibrated against any real river,** and the examples are made up. Travel times
  and smoothing don't change with the flow.
- **A flood just after the week gets no warning.** A release that may still be on its way to a town
  gets a notice, even if it has no block left, but a spill or an inflow doesn't. So one that will
  flood a town the next morning leaves "No town floods this week", and starts can be rated safe.
- **An outflow limit doesn't stop a spill,** so a town can get more than a dam is "held to".
- **A limit can get all the blame** for a shortfall, though the reservoir couldn't have given the
  whole block without it either.
- **A safe start can leave a lower dam dry.** Steady outflow that's lost at another dam, or after
  the week, doesn't count against it.
- **A flood can owe more to a release than its share shows,** since a lower dam can take its name.
- **A new plan can begin with water that its dam never had.** A dam is taken to have let out its
  first hour's steady outflow in every earlier hour. So one that holds a million m³ and has no
  inflow can begin with two million on the way, and a town's warning for them.
- **In an inflow with spaces alone, `1 200` is two figures,** even in a single pasted cell, since
  nothing shows where a cell ends.
- **The map is a sketch.** Between two places it blends the flows at the ends of their stretch, and
  it draws carried water as it will arrive.
- **"New" or "Open" and then a reload loses a plan** that wasn't saved to a file. Nothing asks
  first.

## The rules

### Plans and their dates

- A plan is one week of 168 hours, with no daylight saving. It can have 12 places and 26 releases,
  and flows are entered in whole m³/s up to 9,999.
- The browser keeps one plan, and the page says so if it can't. Changes can be undone until the page
  is reloaded, or another tab changes the plan.
- A week can't begin after 24 December 9999. A file that does is refused, but a plan that the
  browser already keeps opens, with a notice to choose an earlier date. **Proved:** "Next day" is
  refused just when it would pass that date.
- **Proved:** Once a week has been moved on, any change to "Week of" is refused, even if the river
  is dry. In any other week only a date that's too late is refused, and a new date changes nothing
  else in the plan.
- A date takes effect as it's typed, and a refusal leaves the plan with the date that it had before.
  In a week that has been moved on, the message points to "Next day" and "Start afresh", whether the
  date was typed, stepped or picked.

### Water and its account

- A flow is its hour's average. A reservoir's level and the account are for the end of that hour.
- **Proved:** At the end of each hour, what's stored, in transit and gone adds up to exactly what
  the week began with, including the water on its way, and what has flowed in. Only a dam stores
  water, what's in transit has entered a stretch and not yet come out, and what's gone has passed
  the last gauge.
- **Proved:** What reaches a place is its own expected inflow, and what comes out of the stretches
  that lead to it. Each hour's water from each source comes out as a triangle, to within a cubic
  meter in each hour. The triangle is centered on the travel time, and reaches the smoothing time to
  each side.
- Water is counted in whole cubic meters, which delays a little of it on a stretch. A reservoir
  gathers that, so it can start to spill, or run dry, a moment off the exact time. Each source is
  rounded by itself, so a release that keeps its name past a dam can shift the flows below by a few
  cubic meters an hour.
- A new plan's river doesn't start dry. It has a *steady past*, in which its first inflows and
  steady outflows, and the spill of a reservoir that starts full, were already running. The first
  "Next day" fixes that past as it then stands.

### Dams and their outflow limits

- **Proved:** A dam is asked for its steady outflow and for its blocks, which add up where they
  overlap. It gives all of that, or else all that it has, and its gates let out no more than its
  limit in any hour. Water can be released in the hour that it arrives. The steady outflow is served
  first, and then the releases in the plan's order. No release gets more than its block in any hour.
- The older release comes first in that order, and changing a release doesn't move it.
- What a limit holds back stays in the reservoir, and isn't made up later. Blocks keep their size.
- **Proved:** A reservoir never holds more than its capacity. A full one spills, and only a full one
  does. More than the limit leaves a dam only when its reservoir has no room for the water.
- What's held back can fill a reservoir, and what then goes over is a spill with no release's name.
- **Proved:** A dam's notice counts it as held to its limit in exactly the hours in which it's asked
  for more than that, and has more to give, stored or arriving.
- **Proved:** A release's shortfall is just what it didn't get. It "runs dry" just when it's short
  in some hour that leaves its own reservoir empty.
- Any other release that's short is held back by the limit. Whenever one is short and its reservoir
  isn't empty, its dam is being held.
- A limit is a whole number from 1 to 9,999 m³/s, and blank means none. It can't be below the steady
  outflow, whichever of the two is typed, and a file that breaks either rule is refused. Changing it
  is one Undo step, in any week.
- The dam's chart shows the limit as a line, unless it's above the scale, which doesn't grow for it.

### Warnings and shares

- **Proved:** A town's warning lists exactly the hours whose reading, to the nearest 0.1 m³/s, is
  above its threshold. So 150.05 is above 150, but 150.04 isn't, and nor is 150 itself. The count of
  hours for the headline, and the yes or no for the CSV and the map, go by those same hours.
- **Proved:** An hour's shares add up to its flow, before and after rounding, and what left the dam
  in each hour adds up to the share. A release's share names the dam that the plan has it at.
- **Proved:** A release keeps its name past a lower dam only where it goes straight through in the
  hour that it arrives, as spill or in the steady outflow. It has the same part of that water as it
  has of the dam's inflow, rounded down. The steady outflow takes first from what was stored as the
  hour began. What's stored becomes the lower dam's water, and what leaves in that dam's blocks
  becomes theirs.
- **Proved:** No more of a release passes any place than it let out in the week, plus any of it that
  the week began with in transit. A new plan begins with none.
- Over many days, too, no more water bears a release's name than it let out.

### Safe starts

- **Proved:** A release's start is rated safe exactly when all four of these hold, and any other
  start is rated by the first that fails. The one that's offered is the nearest of the safe starts.
  1. No town floods in any hour of the week.
  2. Every release, at every dam, gets its whole block.
  3. Its own dam gives no less steady outflow over the week than it would without this release.
  4. At the longest travel times, it passes each town below its dam within the week.
- A safe start also costs its own dam no steady outflow in any single hour.
- The strip's key calls the second rating "a release runs dry", or "a release is short" once any dam
  has a limit.

### Moving the week on, and starting afresh

- "Next day" drops the week's first day and adds one at the end, as one Undo step. The water on its
  way is *carried*, and all of it arrives as it was due, under the same name. In the six days that
  both weeks have, no flow, level, share, departure hour or warning hour changes at all.
- **Proved:** "Next day" keeps each place's settings, and each inflow's and block's clock times, so
  a release that's running at midnight leaves a block for its remaining hours. Each reservoir begins
  with its *midnight volume*, which is exactly what it then held.
- An inflow's last figure holds through the new day. The hour that's selected keeps its clock time,
  or becomes the first if its day was dropped.
- **Proved:** Drawing, changing or deleting a block, or editing a place, leaves the carried water as
  it is, so an edit applies from the week's first hour. On each stretch, the week's own water adds
  to the earlier water, and doesn't change when that comes out.
- A letter stays taken, and counts among the 26, while it has a block or the week begins with any of
  its water in transit.
- A dam's percent is blank while it has a midnight volume, and typing one replaces that volume.
  Changing the capacity keeps it, and a capacity below it is refused, even after "Start afresh".
- "Start afresh" forgets the carried water and assumes a steady past, as one Undo step. Its message
  names each town that loses any hour of its warning, even if it gains others. **Proved:** It keeps
  the date, the blocks, and the river with all its settings, inflows and midnight volumes.
- A plan remembers what left each place only for as long as that water could take to reach the last
  gauge, so it stops growing. The heaviest is about 1.5 MB. A file whose carried water doesn't fit
  its river is refused.

### Changing the river

- **Proved:** Once a week has been moved on, and until you "Start afresh", you can't add, remove or
  reroute a place, or change a travel time or smoothing. That's the reason that's given, even if
  there's another too.
- A river has to end at one place. Smoothing can't exceed its stretch's travel time.
- **Proved:** A place that's added on a stretch halves its travel time, and any odd hour goes below.
  A smoothing of s hours has a *spread* of s × (s + 2). The lower part's smoothing is the upper's or
  an hour more, and their spreads add up as near to the old one as they can.
- **Proved:** When a place is removed, a joined stretch takes as long as its two parts did, and a
  place that didn't flow to it stays as it was. Joining takes the smoothing, up to 24, whose spread
  is nearest to the sum of the two, and a tie goes to less smoothing. Joining the parts of a divided
  stretch gives it back, whenever its smoothing was at most half its travel time.
- Those proofs cover the sums on the stretches. That the new place gets them is only tested. So is
  that a dam takes its releases with it, and that the other places and releases all remain.
- Adding or removing a place can still shift the flows below, most where the smoothing is near the
  travel time, since neither part's smoothing can exceed its own.
- Removing a place never shortens the travel time between two others. So it's refused if any stretch
  that it would join would take more than 72 hours, and the message gives the longest's hours.

### Inflows

- An inflow has a figure every six hours, up to 29 of them, and changes evenly between them. It can
  be sketched, typed or pasted, and decimals are rounded.
- Each pasted figure is for the hour of its own cell, or else the list is refused, and stays in the
  field. So a list can't have a blank cell or line before its last figure. It has just one kind of
  divider between its figures: tabs, line breaks, semicolons, a comma and a space, or spaces alone.
  Spaces beside another divider don't count, and nor does a divider after the last figure.
- `1,200` is refused, and so is `1.200` if the browser's language marks thousands with a dot.

### Fields, presses and blocks

- An entry other than the date takes effect on Enter, or when its field is left or a chart is
  pressed. Escape drops it.
- A press that moves under 3 pixels is a click or a tap, and on a block it never changes the plan. A
  tap on a chart doesn't press anything in the panel that it opens.
- In any window, by mouse or finger, a block changes only by as much as the pointer moves on the
  screen. A dragged flow snaps to a round figure, but never against the pointer.
- A press doesn't scroll the page, and a block is brought into view when it's let go. In a narrow
  window, the panel can be seen through while a block is dragged.
- A block that's too thin for its letter has it on a tag. A letter that would cover another moves
  along its block, or else above, below or beside it.

## Working on the code

    stet test       # runs the tests, most of the page's in Chromium
    stet prove      # proves the claims
    stet release    # writes the site to site/dist

site/src/rules has the model, and site/src/drawing turns its figures into outlines. Neither has any
state. The longer proofs are in site/src/rules/proofs. The files at the top of site/src keep the
state, and site/src/views draws it. The page tests share the helpers in site/src/pages.tests.

The spec functions, and the plain model in rules/model.tests, look like copies of the code that they
check. Keep them apart from it, since a slip would otherwise change both. rules/seeds.tests grows
the generated rivers.

Saved plans have two fields named `carried`. A plan's is its carried water, and a dam's is its
midnight volume.

A place's id has a type of its own, so code that takes one for a position in the river doesn't
compile, unless it converts on purpose. The tests' rivers have ids that aren't their positions, to
catch that too.

The page uses Stet's look, icons, menus, dialog, toasts, tooltips, shortcuts, uploads and
extra/undo. It leaves out these parts:

- extra/data_table isn't needed, since the only lists are a few shares and warnings, with nothing to
  sort or filter. The hourly figures are a CSV file.
- extra/tree_view doesn't fit, since the river's branches have to line up with the calendar's lanes.
- extra/sortable isn't needed, since the river decides the order of the lanes.
- extra/zoomable doesn't fit, since a drag on the calendar draws a release and can't also pan.
- extra/panes doesn't fit, since the page scrolls as a whole, and its sidebar becomes a sheet on a
  phone. That sheet isn't a `dialog.Sheet`, because the calendar has to stay usable behind it.
