# Reservoir Releases Downstream

A what-if calendar for a river forecaster. Dam releases are blocks in a week. Their water arrives at
the towns below, delayed and spread out, where two harmless releases can add up to a flood.

    stet run --watch    # serves it at http://127.0.0.1:8080
    stet test           # runs the tests, most of the page's in Chromium
    stet prove          # proves the claims
    stet release        # writes the site to site/dist

It's written in Stet, whose pages are experimental, and has been tried only in Chromium. The model
is for trying ideas, and isn't calibrated against any real river. The examples are made up.

## Using it

- **Releases.** Drag in a dam's chart to draw one. Slide it, pull its edges, use the arrow keys or
  type its figures. A strip under the selected block shows which starts are safe.
- **Peaks.** Select one, or any other hour of a town's chart, to see how much came from each
  release and when that water left the dam. The arrow keys step through a chart's hours.
- **The river.** Select a place's name to set its threshold, reservoir or outflow limit, sketch or
  paste its inflow, set its stretch's travel time and smoothing, or add a place above or below it.
- **Time.** Point at the calendar, or play the week on the map, for each hour's readings and account.
- **Each morning.** "Next day" moves the week on, and keeps the water that's in the river. The river
  itself then can't be changed, or another date entered, until you "Start afresh".
- **Plans.** The browser keeps one plan, and the page says so if it can't. Changes can be undone
  until the page is reloaded, or another tab changes the plan. Save writes it to a file, or every
  hour's figures to CSV.

## The rules, and how they're checked

The rules are in site/src/rules, which counts water in whole cubic meters. These are **proved**,
from the plan to the forecast's figures, for every plan whose forecast runs to its end. Each is
about the week's own 168 hours. None says that the water that a week begins with in transit is
right: a new plan assumes it, and carrying it over from the day before is only tested.

- **All water is accounted for.** At the end of each hour, what's stored, in transit and gone adds
  up to exactly what the week began with and what has flowed in. Only a dam stores water, what's in
  transit is what has entered a stretch and not yet come out, and what's gone is what passed the
  last gauge. That includes the water that's on its way as the week begins.
- **Water goes to the right place at the right time.** What reaches a place is its own expected
  inflow, and what comes out of the stretches that lead to it. Each hour's water from each source
  comes out as the stretch's triangle, to within a cubic meter in each hour.
- **A reservoir never releases water that it doesn't have.** It's asked for its steady outflow and
  the plan's blocks at that dam, and gives all of that, or else all that it has, up to any limit.
  The steady outflow is served first, and then the releases in the plan's order. No release gets
  more than its block in any hour, and its shortfall is just what it didn't get. A release "runs
  dry" just when it's short in some hour that leaves its reservoir empty.
- **A dam's gates let out no more than its limit in any hour.** A spill can take the flow above the
  limit, but only when the reservoir has no room for the water. A dam counts as held to its limit in
  exactly the hours in which it's asked for more than that, and has more to give.
- **A full reservoir spills,** and only a full one does. It never holds more than its capacity.
- **A town's warning lists exactly the hours whose reading is above its threshold.** No hour at or
  below the threshold is listed, and none that's 0.05 m³/s or more above it is missed. The count of
  hours for the headline, and the yes or no for the CSV and the map, go by those same hours.
- **An hour's shares add up to its flow,** before and after rounding, and what left the dam in each
  hour adds up to the share. A release's share names the dam that the plan has it at.
- **A release keeps its name past a lower dam only where it goes straight through,** in the hour
  that it arrives, as spill or in the steady outflow. It has the same part of that water as it has
  of the dam's inflow, rounded down. What's stored, or leaves in that dam's blocks, loses the name.
- **No more of a release passes any place than it let out** in the week, plus any of it that the
  week began with in transit. A new plan begins with none.
- **Edits don't change the water that "Next day" carried over.** Drawing, changing or deleting a
  block, or editing a place, leaves it as it is. On each stretch, the week's own water adds to the
  earlier water, and doesn't change when that comes out.
- **"Next day" keeps each place's settings, each inflow's and block's clock times, and each
  reservoir's exact volume.** It's refused just when the week would begin after 24 December 9999.
- **"Start afresh" keeps the date, the river, the reservoirs' volumes and the blocks.**
- **A new date is refused just when the week carries water,** and otherwise changes nothing else in
  the plan. That the field goes by this rule is only tested.
- **A release's start is rated safe exactly when** all four of these hold. Any other start is rated
  by the first that fails. Choosing the nearest of the safe starts is proved too.
  1. No town floods in any hour of the week.
  2. Every release, at every dam, gets its whole block.
  3. Its own dam gives no less steady outflow over the week than it would without this release.
  4. At the longest travel times, it passes each town below its dam within the week.

It's also proved that **dividing a stretch, or joining two, keeps its smoothing as nearly as it
can,** by the rule for *spreads* below. Joining the parts gives back the same stretch, whenever its
smoothing was at most half its travel time. And **when a place is removed, a joined stretch takes as
long as its two parts did,** and a place that didn't flow to it stays as it was. Which removals are
refused, and that the other places and releases all remain, is only tested.

A place's id has a type of its own, so code that takes one for a position in the river doesn't
compile, unless it converts on purpose. The worked examples and the generated rivers have ids that
aren't their positions, to catch that too.

These are **only tested**:

- Which hours a share left its dam.
- That a plan with no limits gives the same answers as before there were any. A hundred generated
  plans, and their next days, are held to a digest of the older code's files, water and ratings.
- That whenever a release is short and its reservoir isn't empty, its dam is being held.
- That "Next day" loses none of the water that's on its way, and that it arrives as it was due,
  under the same name. The six days that both weeks have are tested to be the same to the cubic
  meter, on generated rivers, day after day and with edits between.
- That over many days, no more water bears a release's name than it let out.
- That releases keep their order, when a letter comes free, the notice for a release with no block,
  which towns "Start afresh" names, and that a plan stops growing. The heaviest is about 1.5 MB.
- Which shares the peak's panel lists, and in what order, and which hours are peaks.
- That the search tries each start of the release that's selected, and that a safe start costs no
  steady outflow in any single hour.
- Turning millions of cubic meters into a dam's capacity, and reading or sketching an inflow.
- Adding, rerouting and removing places, apart from those sums on their stretches.
- That a forecast always runs to its end.
- All that the page draws, writes and saves, and its gestures and fields. That includes putting the
  proved figures into the headline, the warnings, the account and the CSV.

These are **checked as the page runs**: that no volume is negative, that a river has one mouth, no
loop and no repeated id, that no steady outflow is above its dam's limit, and that each release is
in the plan once, at a dam. So is that carried water fits its river: the places and stretches are
the ones that it set out on, no reservoir is over its capacity, a release's water came from its own
dam, and no more went on from a place under an upstream name than reached it.

The claims could share a mistake with the code, so tests also compare flows, shares, levels, water
in transit and the hours that water left with a plain model that does no rounding (model.tests).
They use generated rivers of 1 to 12 places, with up to 26 releases (seeds.tests), and allow for the
rounding that a reservoir gathers. On 400 fixed rivers of five places, with flows up to 256 m³/s,
there's no such allowance, and every hour's flow has to be within 72 m³ of the model's. Rivers of
five places are also moved on five days, beside a model that keeps its own past and forgets none.
All of these are tried with limits and without.

## Moving the week on

- "Next day" drops the week's first day and adds one at the end, as one Undo step. In the six days
  that both weeks have, it changes no flow, level, share, departure hour or warning hour.
- Each reservoir begins with the exact volume that it had at that midnight, and water on its way
  arrives as it would have, under the same name. Edits apply from the week's first hour, so none of
  them changes water that has already left a place.
- Inflows and releases keep their clock times, and an inflow's last figure holds through the new
  day. A release that's running at midnight leaves a block for its remaining hours.
- A letter stays taken, and counts among the 26, while it has a block or the week begins with any of
  its water in transit. A release with no block still gets a notice if it may be on its way to a
  town as the week ends.
- The hour that's selected keeps its clock time, or becomes the first if its day was dropped.
- A dam's percent is blank while it has a carried volume, and typing one replaces that volume.
  Changing the capacity keeps it, and a capacity below it is refused, even after "Start afresh".
- **Once a week has been moved on, you can't add, remove or reroute a place, or change a travel time
  or smoothing,** until you "Start afresh". That's one Undo step. It keeps the date, blocks, inflows
  and reservoir volumes, forgets the water on its way, and assumes a steady past as a new plan does.
  Its message names each town that loses any hour of its warning, even if it gains others.
- **Entering a date never moves carried water.** Until you "Start afresh", any change to "Week of"
  is refused, whether it's typed, stepped or picked, and even if the river is dry. The date stays,
  and a message points to "Next day" and "Start afresh".
- A plan remembers what left each place only for as long as that water could take to reach the last
  gauge, so it doesn't keep growing. A file whose carried water doesn't fit its river is refused.

## A dam's outflow limit

- A limit is a whole number from 1 to 9,999 m³/s, and blank means none. It can't be below the steady
  outflow, whichever of the two is typed, and a file that breaks either rule is refused.
- The steady outflow is served first, and then the releases in their usual order, up to the limit.
  What's held back stays in the reservoir, and isn't made up later. Blocks keep their size.
- **The limit doesn't stop a spill.** A full reservoir can't keep what flows in, so the flow below a
  dam can be above its limit. That happens only when the reservoir has no room for the water. What's
  held back can fill a reservoir, and what then goes over is a spill, with no release's name.
- The dam's notice counts the hours in which it was asked for more than its limit, and had more than
  that to give, stored or arriving.
- A release that's short "runs dry" only if its own reservoir is empty at the end of an hour in
  which it's short. Otherwise it's held back by the limit. No start that leaves a release short is
  safe, for either reason, so once any dam has a limit the strip's key says "a release is short".
- The dam's chart shows the limit as a line, unless it's above the scale, which doesn't grow for it.
- Changing a limit is one Undo step, and is allowed in a week that carries water. It applies from
  the week's first hour. "Next day" and "Start afresh" keep it.

## Other rules that you might notice

- A plan is one week of 168 hours, with no daylight saving. If it carries no water, a new date only
  relabels it. It can have 12 places and 26 releases, and flows are entered in whole m³/s up to
  9,999.
- A week that begins after 24 December 9999 is refused, in the field, by "Next day" or in a file. If
  the browser already keeps one, that opens, with a notice to choose an earlier date.
- An hour's water arrives as a triangle that's centered on the travel time, and reaches the smoothing
  time to each side. Smoothing can't exceed the travel time, and neither changes with the flow.
- Rounding to whole cubic meters delays a little of the water on a stretch, and loses none. A
  reservoir gathers that, so it can start to spill, or run dry, a moment off the exact time. Each
  source is rounded by itself, so a release that keeps its name past a dam can shift the flows
  below by a few cubic meters an hour.
- A new plan's river doesn't start dry. Its first inflows and steady outflows, and the spill of a
  reservoir that starts full, are taken to have been running before the week. A dam is taken to have
  let out its first hour's steady outflow in every earlier hour, whatever it could have held. So one
  that holds a million m³ and has no inflow can begin with two million on the way, and a town's
  warning for them. The first "Next day" fixes that past as it then stands.
- An inflow has a figure every six hours, and changes evenly between them. Decimals are rounded.
  A pasted list is refused if it has a blank cell or line before its last figure. So is
  1,200, and so is 1.200 if the browser's language marks thousands with a dot.
- Each pasted figure is for the hour of its own cell, or else the list is refused, and stays in the
  field. So a list has just one kind of divider between its figures: tabs, line breaks, semicolons,
  a comma and a space, or spaces alone. Spaces beside another divider don't count, and nor does a
  divider after the last figure. **With spaces alone, `1 200` is two figures,** even in a single
  pasted cell, since nothing shows where a cell ends.
- An entry takes effect on Enter, or when its field is left or a chart is pressed. Escape drops it.
  The date takes effect as it's typed.
- In any window, by mouse or finger, a block changes only by as much as the pointer moves on the
  screen. A dragged flow snaps to a round figure, but never against the pointer. A press doesn't
  scroll the page, and a block is brought into view when it's let go. In a narrow window, the panel
  can be seen through while a block is dragged.
- A click or a tap on a block never changes the plan. That's any press that moves under 3 pixels. A
  tap on a chart doesn't press anything in the panel that it opens.
- Releases that overlap at a dam add up. If water runs short, the steady outflow is served first,
  and then the older release. Water can be released in the hour that it arrives.
- A release keeps its name past a lower dam only if it leaves in the hour that it arrives, as spill
  or in the steady outflow, and there it has the same part as it has of that hour's inflow. The
  steady outflow takes first from what was stored as the hour began. A release that's stored becomes
  the lower dam's water, and one that goes out in that dam's blocks becomes theirs. So a flood can
  owe more to a release than its share shows.
- A flow is its hour's average. A reservoir's level and the account are for the end of that hour.
- "Above the threshold" goes by the reading, which is the hour's flow to the nearest 0.1 m³/s. So
  150.04 isn't above 150, and nor is 150 itself.
- Releases and warnings cover the week only. A release that may still be on its way to a town gets
  a notice, but a spill or an inflow doesn't. So one that will flood a town on the morning after
  the week leaves "No town floods this week", and starts can be rated safe.
- A start is safe if the release gets no such notice, no town floods, no release is short, and the
  release doesn't cut its own dam's steady outflow. Steady outflow that would be lost anyway doesn't
  count, and nor does any that's lost at another dam or after the week.
- A smoothing of s hours has a *spread* of s × (s + 2). A place that's added on a stretch halves its
  travel time, and any odd hour goes below. The lower part's smoothing is the upper's or an hour
  more, and their spreads add up as near to the old one as they can. Removing a place adds the
  travel times, and takes the smoothing, up to 24, whose spread is nearest to the sum of the two. A
  tie goes to less smoothing. Flows below can still shift, most where the smoothing is near the
  travel time, since neither part's smoothing can exceed its own.
- Removing a place never shortens the travel time between two others. So it's refused if any stretch
  that would be joined would take more than 72 hours, and the message gives the longest's hours.
- The map is a sketch. Between two places, it blends the flows at the ends of their stretch. Carried
  water is drawn as it will arrive.
- A block that's too thin for its letter has it on a tag. A letter that would cover another moves
  along its block, or else above, below or beside it.

## The code

site/src/rules has the model, and site/src/drawing turns its figures into outlines. Neither has any
state. The longer proofs are in site/src/rules/proofs. The files at the top of site/src keep the
state, and site/src/views draws it.

The page uses Stet's look, icons, menus, dialog, toasts, tooltips, shortcuts, uploads and extra/undo.
It leaves out these parts:

- extra/data_table, since the only lists are a few shares and warnings, with nothing to sort or
  filter. The hourly figures are a CSV file.
- extra/tree_view, since the river's branches have to line up with the calendar's lanes.
- extra/sortable, since the river decides the order of the lanes.
- extra/zoomable, since a drag on the calendar draws a release and can't also pan.
- extra/panes, since the page scrolls as a whole, and its sidebar becomes a sheet on a phone. That
  sheet isn't a `dialog.Sheet`, because the calendar has to stay usable behind it.
