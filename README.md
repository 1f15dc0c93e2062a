# Moving Wine Between Tanks

This page is a practice cellar for harvest helpers. You *rack* a wine in it, which is to pump it off
its sediment and into another tank, without spilling, watering or mixing it. The debrief then
accounts for every liter, names the step behind each loss, and lets you do it over from that step.
There are four jobs, each with its own trap, and a winemaker can set up more and send them as links.

## Start it

The page is written in Stet and needs no server of its own. Stet's pages are experimental, and this
one has been tried only in Chromium.

    stet run --watch    # serves it at http://127.0.0.1:8080
    stet test           # runs the tests, some of them in Chromium
    stet prove          # proves the claims
    stet release        # writes the site to site/dist

## Rack a wine

The page opens on First racking. Tank 1 has 200 L of Pinot Noir on 30 L of sediment, and the hoses
are full of yesterday's rosé. The coach highlights each control, and slows the pump before a change.
Click a red handle to open a valve or a vent, and click it again to close it. To move a hose, drag
its end to a valve, or click it and then the ring under that valve.

1. Press "Check Tank 2" and "Check Tank 3". Tank 2 is empty and has room for 260 L, so the wine will
   go there. Tank 3 has Chardonnay in it.
2. Move the intake hose to the water valve, and the outlet hose to Tank 2's bottom valve.
3. Open the water valve, and press "Start pump". Water pushes the rosé down the drain. When the
   drain has 28 L, the sight glass reads "Next out: water". Press "Stop pump".
4. Close the water valve, and move the intake hose to Tank 1's racking valve. Open the vents on top
   of Tank 1 and Tank 2, and then Tank 1's racking valve and Tank 2's bottom valve.
5. Press "Start pump". The glass counts down from "Pinot Noir in 5 L". As soon as it reads "Next
   out: Pinot Noir", press "Lever to tank". You have one second.
6. Let the pump run until it cuts out. Tank 2 has 172 L, and the other 28 L are in the hoses.
7. Close Tank 1's racking valve, move the intake hose to the water valve, open that, and press
   "Start pump". As soon as the glass reads "Next out: water", press "Lever to drain", and then
   "Stop pump".
8. Close both valves and both vents, and press "Finish job". The debrief is headed "Not a drop
   lost", with three stars, and says, "You racked 200 of 200 L of Pinot Noir."

If you turn the lever late, press "Undo" twice and do that run again. You can also stop the pump
early, and go on by "Pump 1 L". The help button has the method and the keys.

## What is proved

These hold for any job and any order of moves. The rules that they speak of are further down.

- Liters are conserved, the hoses keep their order, and unsafe pumping halts the exercise. Those are
  the three rules under "What must always hold".
- A move is refused only as the rules say, and sets just what it names. A liter that's pumped or
  poured goes just where the valves, the hoses and the lever lead, and sediment lies at the bottom.
  The sight glass has the right liters, and its count to the next change is true.
- The debrief has every loss and nothing else, by the rules for rinsing and sweeping too. Its stars,
  its table, its bar and its figure for swept wine are right.
- Each loss is blamed on the step that the rules pick, and that step could have caused it.
- A sweep is allowed just when its rules say, and moves only what's on the floor. Undo and "Redo
  from step" bring back just what their rules say.
- The coach keeps its six promises. Two of those proofs leave out a job that has its wine in the
  water tub, which no job does.
- An own job has the cellar that was entered, with room for all its wine outside the tub. The form
  refuses its entries just if it has a reason to show, and a job that's saved unchanged is the same.
- A link's code gives back exactly the job that was sent, no other code gives that job, and a code
  that's cut short is refused.
- No own job is listed twice, and one that matches a saved job keeps that one's stars, while any
  other starts with none. Saving, deleting or earning stars touches no other job.

The proofs cover the functions in site/src/rules, for calls that return. "Any job" is one that
passes the checks that are made at run time, as all four do and as every own job is proved to. No
tank may start overfull or with sediment above its wine, and the drain and the floor start empty.
The job's wine starts in the tank to rack, and in no hose or other wine's tank. An own job's limits,
room and water are checked each time that it's read, from the form, a link or the browser.

## What is only tested

- Tests alone check that each control calls the right rule and shows its answer. They also check all
  that's drawn or worded, the racking above, dragging, timing and the stars that the browser keeps.
- They check which tank each valve is on, a table that the claims read too. They check the liters
  that each step shows as pumped, and which liter a full tank pushes out.
- The rest of the coach is tested on generated jobs and messes. Following it from the start loses
  nothing, even with just enough water. From a mess, it reaches the end or a dry tub with no halt
  and no further spill. Given water and room enough, it then loses no more wine than the mess left
  in the line or in a wrong tank.
- Its warning before a stop is tested from any generated mess, but its slowing before other moves
  only for someone who has followed it from the start. Tests check which valve it names, and where
  it sends a hose that has to come off. They check that it tells of a dry tub at once, but only if
  the job needs more water, and that a sweep doesn't change its advice.
- For own jobs, tests check that the water is enough, which reason and liters a refusal gives, that
  a link with a changed character is refused, and that each kept job is listed in its place.

## The rules

### What must always hold

- Every whole liter of each wine, of water and of sediment is in a tank, a hose, the drain or on the
  floor. None appears or vanishes, and no tank or hose holds more than it can.
- Liquid leaves each hose, and the line as a whole, in the order that it entered, starting with what
  the last job left there. The *line* is the two hoses together.
- Running the pump against a closed valve, or from or into an unvented tank, halts the exercise
  before another liter moves. Nothing else halts it. The valve or vent that's given as the reason
  really is closed, and in the pump's way.

### The cellar

- A move is refused only if it can't be made or would change nothing. Any other is listed as a step,
  and sets only the hose, valve, vent or lever that it names.
- Each hose keeps one end on the pump, so it never runs backward. In the four jobs they hold 28 L
  together. Their couplings don't drip, and nothing siphons through a stopped pump.
- Each stroke of the pump draws one liter. With nothing to draw, it cuts out, which isn't a fault.
- An open valve with no hose pours 5 L a second on the floor. A full tank overflows from the top. A
  blend is still counted, and pumped, as whole liters of its parts.
- Sediment lies at the bottom of a tank, so a bottom valve gives it first. A racking valve draws
  from the surface, down to the last 30 L. So with under 30 L of sediment, the last wine takes the
  bottom valve, and a second rinse if there's any sediment. The help says so by the sediment that
  the job begins with, and the debrief's lesson by the sediment at the finish.
- The line is rinsed for a wine once as much water in a row as both hoses hold has come out of it,
  and until sediment or another wine does. Any other liquid breaks the row, but a stop or a turn of
  the lever doesn't. Water that the last job left counts like any other.
- The sight glass shows the outlet hose's last 6 L.
- Time stands still while the tab is hidden or a dialog is open.
- A tank of over 400 L is drawn as tall as one of 400 L, and one of under 200 L as one of 200 L.
  Each has its own scale.

### Losses and stars

*A tank's wine* is any that began in a tank, as against what the last job left in the hoses.

- A liter is a loss if it's on the floor, even if it's water, or if it's a tank's wine in the drain.
- It's a loss if it enters a tank where it doesn't belong, even if it's pumped out again. The tub is
  never a place for wine, even if it starts empty. The last job's sediment is no loss in the tank
  being racked, since it can't be told from that tank's own.
- Wine that reaches a tank through an unrinsed line is a loss, even if it's only going back.
- Finishing adds the job's wine that's left on its sediment, and any tank's wine in the hoses.
- Nothing else is a loss, so an unchecked tank, or a valve or vent that's left open, costs nothing.
- No loss earns three stars, up to 6 L earns two, and up to 40 L earns one. A halted exercise earns
  none. "Not a drop lost" also means that the whole batch was racked.
- The debrief's table has a row for each place that held a liquid, and its liters before and after
  both add up to what the job began with.
- Only the receiving tanks' gain counts as racked, since their own wine can't be told from the
  batch. The bar adds up to the batch, plus any of that wine that they began with and no longer
  hold, which a line under it explains.

### Sweeping

- "Sweep the floor" sends all that's on the floor into the drain at once, as one step. It uses no
  water, and changes no tank, hose or rinse. It can be pressed when something is on the floor, the
  pump is off, no valve is pouring and the exercise isn't over.
- A sweep forgives every spill so far but a tank's wine, and no other loss. No other move forgives
  anything.
- A tank's wine that's swept keeps its finding and its blame, and the debrief says why. The table
  and the bar have those liters in the drain.
- A finished attempt with a sweep and no finding is told that nothing counts, and not that nothing
  was spilled.

### Blame

Each loss is blamed by the first of these that fits, and its blame never changes.

1. Wine that's left behind is blamed on finishing. A leak is blamed on opening that valve or taking
   its hose off, whichever came last.
2. A liter that shouldn't have been drawn is blamed on the intake's coupling that drew it:
   - That goes for a tank's wine that isn't the job's kind. If it had strayed into the tank that it
     was drawn from, it's the last coupling that was blamed for sending it there.
   - It goes for wine in an unrinsed line.
   - It goes for the job's kind of wine, even once racked, if it's drawn from either tank that isn't
     the one to rack, and pumped down the drain or out of a loose outlet. The lesson names both
     tanks.
3. The job's wine in a tank where it doesn't belong is blamed on the outlet's last coupling to that
   tank. So is an overflow that it causes in a wrong tank. That's the tank being racked, the tub,
   another wine's tank, or one that began with too little room for the batch while another that may
   take it had enough.
4. Any other loss is blamed on the move that last set that liquid flowing: a start, a liter pumped,
   a turn of the lever, or moving the outlet if that sent the liquid where it went. But a right
   tank's coupling is never blamed when the job's wine overflows it.

An overflow is traced by the liquid that went in. The step that's blamed is always of a kind that
could have caused the loss, so it's never a check, a vent, a stop or a sweep, nor a turn to the tank
for the drain. Except for an overflow, the intake is blamed only for a kind of wine that it drew.

### Going back

- Each Undo takes back the last move that isn't a stop, and all that flowed after it. A stop is
  still listed among the steps. One press of Ctrl+Z is one Undo, however long it's held.
- "Redo from step" brings back every liter as it was just before that step, however long ago.
- Going back leaves the pump off. Moving a hose is one move, so going back to its coupling puts it
  where it came from.
- The browser keeps each job's best stars, but not an attempt. So from the first move until the
  debrief, the page asks before a reload, Start over or another job. A phone may not ask at a
  reload.

### The coach

The coach starts on in First racking and off in any other job. Start over leaves it on or off. Its
six promises are about what it advises, so wine can still be lost by following it a second late.

1. It has the job's wine drawn from a tank only if the line will be rinsed when that wine comes out.
   Wine that you've already let into the hoses or the tub may still go through unrinsed.
2. It has you finish with the job's wine in the hoses only if no tank that may take it has room.
3. It never has the pump run while a valve is open with no hose. Unless it says that the water has
   run out, it has such a valve closed first, pouring or not.
4. It says that the water has run out only if the tub has none. It then advises no move but closing
   a valve that's pouring or stopping the pump.
5. The move that it advises can be made.
6. It never advises sweeping.

It also goes by these rules:

- It names the valve that's been open with no hose for longest, even if only another is pouring, and
  keeps to it until it's closed or gets a hose.
- It slows the pump before a move that can't wait.
- A stop mustn't be late if any of the next 5 L would be the job's wine, drawn into an unrinsed
  line. The coach runs up to 5 L before such a stop at 1 L a second, and says to be ready, and why.
  It adds that to any other move that it advises meanwhile, unless the water has run out.
- It ends a rinse once the hoses hold enough water, since that comes out ahead of the wine. It
  pushes with sediment that's above the racking valve or that the intake is on, and counts on no
  other.
- Once the tub is dry and a rinse or a push with water is still to come, it says to go back. It
  highlights Undo when no valve pours and the pump is off, though you're free to go on and finish.
  It gives no earlier warning, and you judge how far back to go. One Undo may bring back too little
  water, or reopen a leak.

### Own jobs

"Set up a job" lets a winemaker enter tomorrow's racking, in whole liters.

- The name has 1 to 40 characters (Unicode code points), once spaces at its ends are dropped. Each
  tank holds 100 to 2,000 L, and is empty or has at least 1 L of one wine. The tank to rack has at
  least 50 L, and its sediment has to fit too. Each hose holds 6 to 40 L, and the tub has 0 to
  250 L. Both hoses are dry, or full of water, of sediment or of a wine that's in no tank.
- A bad entry is refused with the reason beside it. If all are good, the job is still refused if the
  tanks that may take the wine have too little room, or else if the tub has too little water. A
  refusal saves nothing and keeps what was typed.
- The tub needs what the coach would use. That's a rinse, unless the hoses are full of water, and
  another if there's 1 to 29 L of sediment. The push takes as much again, less any sediment that's
  above the racking valve.
- Saving starts the job with the coach off. If you keep going with an attempt instead, the job is
  still saved. If it was that attempt's job that you edited, the attempt goes on with the old
  entries, and its stars aren't kept.
- Own jobs are listed after the four, oldest first, and "Next job" never leads to one. An edited job
  keeps its place, and loses its stars if any entry changed.
- A job that matches a saved one in every entry is that job. So if an edit makes it match another,
  only the other is left, with its own place and stars.
- Deleting asks first, and First racking starts if the job was showing.
- "Copy link" copies and shows a link that holds the whole job, without stars. Opening it saves the
  job and starts it. A link that's cut short, damaged or holds a job that the form would refuse
  saves nothing, and the page says so and shows First racking. Either way it asks first if an
  attempt is under way, and the job leaves the address, so a reload doesn't open it again.
- A kept job that's been damaged isn't listed. If the whole list can't be read, none is.

## Limits

- The coach doesn't avoid a tank with a stray liquid. It may have the batch racked on top of one
  while a clean tank stands empty.
- On a phone that's held sideways, the coach's panel can hide what it points at.
- On a phone that's held upright, a second tap on "Start pump" can take back a halt, since "Take
  that step back" can appear in its place.

## The code

In site/src, session.stet has the state and the clock, scene/ draws the cellar, and report/ is the
debrief. rules/ has the simulation and its claims, with no vars or views:

| For | Read |
|-|-|
| The simulation | cellar.stet and exercise.stet first, and attempt.stet for going back |
| Jobs | job.stet for the rules of any job, and four_jobs.stet for the four |
| Losses and blame | loss.stet, blame.stet, and blame_spec.stet for what blame has to be |
| The coach | advice.stet, which joins coach.stet, forecast.stet and warning.stet |
| Own jobs | draft.stet as typed, own_job.stet as checked, code.stet as sent, shelf.stet as kept |

Tests are filed by subject, and share page_helpers.tests, rules/helpers.tests and
rules/samples.tests. A spec function or a slow model may look like a copy of the code that it
checks. Keep the two apart, since a slip would otherwise change both.

The page uses Stet's look, icons, dialog, toasts, tooltips, shortcuts and extra/data_table. It
leaves three parts that might have fitted. extra/zoomable pans by dragging, which is how a hose is
moved, so on a phone the cellar scrolls sideways instead. widgets/tabs selects with the arrow keys,
but choosing a job gives up an attempt, so the jobs are plain buttons. extra/undo keeps its steps
private, so no claim could say what going back brings back, and rules/attempt.stet has a plain list.
