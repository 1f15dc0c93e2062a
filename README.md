# Moving Wine Between Tanks

A practice cellar for harvest helpers. Couple the hoses, rinse the line, open the vents, and pump a
wine off its sediment without spilling, watering or mixing it. The debrief accounts for every liter,
names the step behind each loss, and lets you do it over from that step.

It's a web page with no server, written in Stet. Stet's pages are experimental, and this one has
been tried only in Chromium.

    stet run --watch    # serves it at http://127.0.0.1:8080
    stet test           # runs the tests, some of them in Chromium
    stet prove          # proves the claims
    stet release        # writes the site to site/dist

## How to use it

Click a board to check its tank, and a handle to open or close a valve or a vent. Drag a hose's end
to a valve, or click it and then a ring. Then start the pump, watch the sight glass, and turn the
lever between drain and tank as the liquid changes. The help button has the method and the keys.

There are four jobs, each with its own trap. The coach, who is on for the first, highlights the next
control and slows the pump before a change. The browser keeps your best stars for each job, but not
an attempt that's under way. So from the first move until the debrief, it asks before a reload,
Start over or another job would lose one. A phone may not ask at a reload.

## Sweeping

"Sweep the floor" sends all that's on the floor into the drain at once, and uses no water. It can be
pressed when something is on the floor, the pump is off, no valve is pouring and the exercise isn't
over. It's one step, and one Undo takes it back. The coach never advises it.

- Swept water, sediment and wine that the last job left in the hoses are forgiven, whether they came
  from a valve, a hose or an overflow. They have no finding, and cost no stars.
- A tank's wine is swept too, but **isn't forgiven**. Its finding stays as it was, blamed on the
  same step, and the debrief says why. The table and the bar have those liters in the drain.
- A later spill counts until it's swept too. No finding that isn't about the floor changes.
- A finished attempt with a sweep and no finding is told that nothing counts, and not that nothing
  was spilled.

## Own jobs

"Set up a job" lets a winemaker enter tomorrow's racking, in whole liters, and send it to a helper.

- The name has 1 to 40 characters (Unicode code points), once spaces at its ends are dropped. Each
  tank holds 100 to 2,000 L, and is empty or has at least 1 L of one wine. The tank to rack has at
  least 50 L, and its sediment has to fit too. Each hose holds 6 to 40 L, and the tub has 0 to
  250 L. Both hoses are dry, or full of water, of sediment or of a wine that's in no tank.
- A bad entry is refused with the reason beside it. If all are good, the job is still refused if the
  tanks that may take the wine have too little room, or else if the tub has less water than the
  coach would use. A refusal saves nothing and keeps what was typed.
- The coach uses a rinse's worth of water first, unless the hoses are full of water. It uses another
  if there's 1 to 29 L of sediment, which has to be drawn off ahead of the last wine. The push takes
  one more, less any sediment that's above the racking valve.
- Saving starts the job with the coach off. If an attempt is under way and you keep going, the job
  is still saved. If that was an edit of the job that's showing, the attempt goes on with the old
  entries, and its stars aren't kept.
- The browser lists own jobs after the four, oldest first, with their best stars. "Next job" goes
  through the four alone. An edited job keeps its place, and loses its stars if any entry changed.
- A job that matches a saved one in every entry is that job. So if an edit makes it match another,
  only the other is left, with its own place and stars.
- Deleting asks first, and First racking starts if the job was showing.
- "Copy link" copies and shows a link that holds the whole job, without stars. Opening it saves the
  job and starts it. A link that's cut short, damaged or holds a job that the form would refuse
  saves nothing, and the page says so and shows First racking. Either way it asks first if an
  attempt is under way, and the job leaves the address, so a reload doesn't open it again.
- A kept job that's been damaged isn't listed. If the whole list can't be read, none is.
- A tank of over 400 L is drawn as tall as one of 400 L, and one of under 200 L as one of 200 L.
  Each has its own scale.

## The rules that it keeps

**Proved,** for any job and any order of moves. First, the cellar:

- Every whole liter of each wine, of water and of sediment is in a tank, a hose, the drain or on the
  floor. None appears or vanishes, and no tank or hose holds more than it can.
- Liquid leaves each hose, and the line as a whole, in the order that it entered, starting with
  what the last job left there.
- Running the pump against a closed valve, or from or into an unvented tank, stops the exercise
  before another liter moves. Nothing else halts it, and the valve or vent that's given as the
  reason really is closed, and in the pump's way. The sentence that explains it is only tested.
- A move is refused only if it can't be made or would change nothing. Any other is logged, and sets
  the hose, valve, vent or lever that it names and no other. So does moving a hose in one gesture.
- Each stroke of a running pump, and each safe "Pump 1 L", draws a liter from the intake's tank, or
  cuts out if there's none within reach. What leaves the line goes where the lever and the outlet
  lead. An open valve with no hose pours its tank's liquid on the floor, and no other valve does.
- A sweep is allowed just when something is on the floor, the pump is off, no valve is pouring and
  the exercise isn't over. It moves all that's on the floor to the drain, and changes nothing in a
  tank or a hose, nor whether the line is rinsed.
- Sediment lies at the bottom of a tank, so a bottom valve gives it first and a racking valve last.
  Which liter a full tank pushes out is only tested.
- The sight glass has the outlet hose's last 6 L in order, and its count to the next change is true.

Then the debrief:

- In the account of each liquid, the liters before and the liters after both add up to what the
  job began with. Each place that held any has one row, with that place's own liters.
- Each part of the bar has the right liters. They add up to the batch, plus any of that wine that
  the receiving tanks began with and no longer hold.
- A liter is a loss if it's on the floor, if it's a tank's wine in the drain, if it enters a tank
  where it doesn't belong, or if it's wine that reaches a tank through an unrinsed line. Finishing
  adds the job's wine that's left on its sediment, and any tank's wine that's left in the hoses.
  Nothing else is a loss, and the findings leave none out. "A tank's wine" is any that began in a
  tank, as against what the last job left in the hoses.
- A sweep forgives every spill but a tank's wine, and changes no other loss. No other move forgives
  anything. The debrief's figure for swept wine is true.
- Each loss is blamed on the step that the rules below pick, and the blame never changes afterward.
- The step that's blamed is of a kind that could have caused the loss. So a turn to the tank is
  never blamed for the drain, nor a check, a vent, a stop or a sweep for anything. Except for an
  overflow, a coupling of the intake is blamed only for a kind of wine that it really drew.
- A finished job's stars go by the liters lost, so it earns three just if there are none. "Not a
  drop lost" also means that the whole batch was racked. A halted exercise earns no stars.
- Each Undo takes back exactly one move that isn't a stop, the last, and brings back the whole
  exercise as it was before that move, with the pump off. "Redo from step" brings back every liter
  as it was just before that step, however long ago.

Then the coach. These are about what it advises, and not about how long you have to act. The pump
runs on until you stop it, so wine can still be lost by following the coach a second late.

- It advises drawing the job's wine from a tank only if the line will be rinsed when that wine comes
  out. Wine that you've already let into the hoses or the water tub may still go through unrinsed.
- It advises finishing with the job's wine in the hoses only if no tank that may take it has room.
  (The proof leaves out a job that would rack the water tub, which none does.)
- It never advises starting the pump, or letting it run, while a valve is open with no hose. Unless
  it says that the water has run out, it has such a valve closed first, pouring or not. That this
  advice stays until that valve is closed or gets a hose is only tested.
- It says that the water has run out only if the tub has none. It then advises no move but closing a
  leaking valve or stopping the pump. That it says so at once, and only if the job needs more water,
  is only tested.
- The move that it advises can be made. (The proof leaves out a job that keeps its wine in the water
  tub, which none does.)
- It never advises sweeping. That a sweep doesn't change its advice is only tested.

Then own jobs:

- An own job's cellar has the tanks, liters and hoses that were entered, and its tanks that may take
  the wine have room for all of it. The tub is never one of them. That the water is enough, and the
  liters that a refusal gives, are only tested.
- The form refuses its entries just if it has a reason to show for one. Which entry has which reason
  is only tested. A job that's opened in the form and saved unchanged is the same job.
- A link's code gives back exactly the job that was sent, no other code gives that job, and a code
  that's cut short is refused. That one with a changed character is refused is only tested.
- No job is listed twice. A job that matches a saved one keeps that one's stars, and any other
  starts with none. Saving, deleting or earning stars touches no other job. That each kept job is
  listed, and in what order, is only tested.

**Where the proofs stop.** They cover the functions in site/src/rules, for calls that return. That
the page calls the right one for each control, and shows its answer, is only tested. So is the table
of which tank each valve is on, which the claims read too.

**Checked at run time,** as a job or a tank is made: no tank starts overfull or with sediment above
its wine, the drain and the floor start empty, and the job's wine starts in its source and in no
hose or other wine's tank. "Any job" means one that passes these, as all four do, and as every
own job is proved to. The limits on an own job's entries, its room and its water are checked as it's
read, whether from the form, a link or what the browser kept.

**Only tested:** all that's drawn and worded, the liters pumped that each step shows, the timing of
the pump and of leaks, dragging and the saved stars. So is the rest of the coach:

- Following it from the start loses nothing, even with just enough water. For own jobs, that's
  tested on generated jobs and at each edge of the sediment, the hoses and the room.
- From a generated mess, in any job and with sweeps in it, the coach reaches the end or a dry tub
  with no halt and no further spill. If there's water and room enough, it loses no more wine than
  the mess left in the line or in a wrong tank.
- It warns before each stop that mustn't be late, and at no other time, from any generated mess.
- It slows the pump before any other move that can't wait. That's tested only for someone who has
  followed it from the start.

## Limits

- The coach doesn't avoid a tank with a stray liquid. It may have the batch racked on top of one
  while a clean tank stands empty.
- On a phone that's held sideways, the coach's panel can hide what it points at.
- On a phone that's held upright, a second tap on "Start pump" can take back a halt, since "Take
  that step back" can appear in its place.

## What the brief left open

- Each hose keeps one end on the pump, so it never runs backward. In the four jobs they hold 28 L
  together. Their couplings don't drip, and nothing siphons through a stopped pump.
- An open valve with no hose pours 5 L a second. A full tank overflows from the top.
- A racking valve draws from the surface, down to the last 30 L. A bottom valve draws sediment first.
- So with under 30 L of sediment, the last wine takes the bottom valve, and if there's any sediment,
  a second rinse. The help says so by the sediment that the job begins with, and the lesson for wine
  that's left in the tank by the sediment at the finish.
- A pump with nothing to draw cuts out, which isn't a fault.
- The line is rinsed for a wine once as many liters of water in a row as the job's two hoses hold
  have come out of its far end, and until sediment or another wine does. Stopping the pump or
  turning the lever doesn't break the row, but any other liquid does. Water that the last job left
  counts like any other. Any wine that reaches a tank through a line that isn't rinsed for it counts
  as a loss, even one that's only going back where it came from.
- The tub is never a place for wine, even if it starts empty.
- Of several open valves with no hose, the coach names the one that's been so for longest, even if
  only another is pouring. Once the water has run out, it names only one that's pouring.
- A stop mustn't be late if any of the next 5 L would be the job's wine, drawn into an unrinsed
  line. The coach runs the last 5 L before such a stop at 1 L a second, or all if there are fewer,
  and says to be ready to stop, and why. It adds that to any other move that it advises meanwhile,
  unless the water has run out.
- The coach ends a rinse once the hoses hold enough water, since that comes out ahead of the wine.
- When the tub has no water left, and a rinse or a push with water is still to come, the coach says
  to go back by Undo or Start over. It highlights Undo, once any leak is closed and the pump is off.
  The learner is free to go on and finish.
- There's no warning while the tub has any water at all, and it's for the learner to judge how far
  back to go. One Undo may bring back too little water, or reopen a leak that was just closed.
- The coach pushes with sediment that's above the racking valve, or that the intake is already on.
  It doesn't count on what lies below that valve.
- Anything that's left on the floor is a loss, even water. A stray liter in a tank stays a loss even
  if it's pumped out again. A blend is still counted, and pumped, as whole liters of its parts.
- The last job's sediment is no loss in the tank being racked, since it can't be told from that
  tank's own.
- A loss is blamed on the coupling if a hose was on the wrong tank. For a tank's wine that isn't
  the job's kind, and for wine in an unrinsed line, that's the intake's coupling that drew that very
  liter. But if such another wine has strayed into a tank and is drawn from there, it's a coupling
  that was blamed for sending it there. If several couplings sent it, the last is blamed. For the
  job's wine in a wrong tank, it's the outlet's last coupling to that tank.
- If the job's kind of wine is drawn from one of the three tanks that isn't the one to rack, and is
  pumped down the drain or out of a loose outlet, the intake's coupling that drew that very liter is
  blamed. The lesson names both tanks. That goes for wine that had already been racked, too.
- Any other loss is blamed on the move that last set that liquid flowing. For a leak, that's opening
  the valve or taking its hose off. For the pump, it's a start, a liter pumped or a turn of the
  lever, or moving the outlet if that sent the liquid where it went. An overflow is traced by the
  liquid that went in. So if water or sediment overflows a tank after the outlet was coupled with
  the pump running, that coupling is blamed. Wine that's left behind is blamed on finishing.
- When the job's wine makes a tank overflow, that tank was the wrong one if it's the tank being
  racked, the water tub, or a tank kept for another wine. It was also wrong if, as the job began, it
  had too little room for all the wine to be moved, while another tank that may take that wine had
  room for all of it. A right tank's coupling isn't blamed for that overflow, even if it was made
  while the wine flowed.
- Wine that was in a receiving tank from the start can't be told from the batch. So only those
  tanks' gain counts as racked. If they end with less than they began with, the debrief's bar has
  those liters too, and a line under it says so.
- The stars go by liters alone: three for no loss, two for up to 6 L, and one for up to 40 L. A tank
  that wasn't checked, or a valve or vent that's left open, costs nothing.
- An attempt doesn't outlast a reload.
- Time stands still while the tab is hidden or a dialog is open. Going back leaves the pump off.
  Moving a hose is one thing to undo, so going back to its coupling puts it where it came from.
- Undo passes over a stop. It takes back the move before the stop, and all that flowed after that
  move. A stop is still listed among the steps. One press of Ctrl+Z is one Undo, however long it's
  held.

## The code

In site/src, rules/ has the simulation and its claims, with no vars or views. Start with
cellar.stet and exercise.stet. attempt.stet adds going back. An own job is typed as draft.stet, is
checked by own_job.stet, is sent as code.stet and is kept on shelf.stet. session.stet has the state
and the clock, scene/ draws the cellar, and report/ is the debrief.

The page uses Stet's look, icons, dialog, toasts, tooltips, shortcuts and extra/data_table. It
leaves three parts that might have fitted. extra/zoomable pans by dragging, which is how a hose is
moved, so on a phone the cellar scrolls sideways instead. widgets/tabs selects with the arrow keys,
but choosing a job gives up an attempt, so the jobs are plain buttons. extra/undo keeps its steps
private, so no claim could say what going back brings back, and rules/attempt.stet has a plain list.
