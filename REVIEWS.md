# Reviews

## 2027-01-09, after "Sweep the floor"

### One bug

**Once some sediment has been spilled, the coach gives no warning before wine follows the sediment.**

- Input: in First racking, with the coach on, let 10 L of sediment pour from Tank 1's bottom valve,
  close it, and sweep. Choose Fast, and follow the coach. After the racking valve, it has the intake
  moved to the bottom valve, to draw off 20 L of sediment ahead of the last 10 L of Pinot Noir. Start
  the pump, and stop it 1.5 s after the coach says to.
- The right answer: README.md says, "Where the coach draws sediment off ahead of the last wine, it
  slows the pump for the last 5 L", and that it "slows the pump before a change". An own job that
  begins with 20 L of sediment does get those 5 s at 1 L a second, and "The sediment is nearly off.
  Be ready to stop the pump".
- What it did: it ran at 20 L a second down to the last liter of sediment, and said "The Pinot Noir
  is going across. Speed up if you like". The glass showed only wine. It slowed, and said "Stop the
  pump", only when no sediment was left, which gives one second to act. The debrief had two stars,
  and "1 L of Pinot Noir went through an unrinsed line", blamed on the coupling that the coach asked
  for.
- It's the same in Friday's Syrah (the ticket's case 8) with 20 L of its 40 L of sediment spilled
  and swept. Both were seen in Chromium. Generated play of the rules met it in each of the four jobs.

### For the owner to decide

The program does each of these as README.md says, but a helper could be caught out.

- **Swept wine isn't forgiven.** The ticket forgives any swept spill. In First racking, pour 10 L
  from Tank 1's racking valve, sweep, and follow the coach: the finding stays, and it's one star.
  README.md asks about this, and gives its reason.
- **A swept spill of water can still make a job impossible, and the coach says so only at the end.**
  Give Friday's Syrah the 70 L of water that the form asks for, spill 1 L, sweep, and follow the
  coach. It says to go back once 799 of the 800 L are racked, and that takes 26 presses of Undo.
- **The coach says to finish with a wet floor.** Spill 10 L of water and follow it. "Everything is
  closed. Finish the job" earns one star, where a sweep first would earn three. The ticket asks for
  that, but the finding's lesson doesn't mention sweeping either.
- **The coach has unrinsed wine sent into the clean tank, if it's already in the hoses.** In First
  racking, draw 20 L of Pinot Noir behind the rosé, and then follow the coach. It has those 20 L
  sent into a tank with the rest, and never suggests Undo, which would have saved them.
- **A damaged list of own jobs vanishes without a word.** With the saved list cut short by hand,
  the page lists no own jobs and says nothing. The next save starts a new list. The old text stays
  in the browser's storage, where the page doesn't offer it.
- In the ticket's case 4, the debrief says "No wine was spilled", though 28 L of the last job's rosé
  was spilled and swept.

### What else was tried, and held

- In Chromium: a spill of 4,200 L from four valves at once, swept, undone and swept again, with
  every row of the debrief adding up; 1,000 liters by a held N key in a 2,000 L tank; double clicks
  on Sweep, Finish and Save; one job edited in two tabs; full storage, which the page reports; and
  400 random steps. Pictures were looked at on a laptop and a phone.
- In the form: names with emoji, a byte-order mark, a NUL or `__proto__`, each across a reload; and
  numbers such as -0, 1e1, 4,0 and the ends of a 64-bit integer.
- In the rules: 2,500 generated attempts that follow the coach, with swept spills and liters drawn
  from any valve along the way. None panicked, halted or went round in circles.

## 2027-01-09, a second look at the same code

This one played the released site in Chromium, on a real clock. The bug above is still there.

### One new bug

**The coach has the wine pumped into a tank whose other valve is open, and then its warning flickers.**

- Input: in First racking, follow the coach at the speed it starts with. When it says "Open Tank 2's
  bottom valve", first click the racking valve beside it. Nothing pours, since Tank 2 is empty. Go
  on following the coach.
- The right answer: the coach has that valve closed before wine reaches it. README.md says that from
  a mess it reaches the end with "no further spill", and SPEC.md is about losing wine "by opening
  one valve". Failing that, its warning should stay up until the valve is closed.
- What it did: it said "Start the pump", and then "The Pinot Noir is going across. Speed up if you
  like". It said nothing of the valve until Tank 2 had 31 L and wine was pouring. Then "Close Tank 2's
  racking valve" and "Speed up if you like" took turns, for 0.2 s each, and the ring on the valve came
  and went with them. Every further liter went on the floor. Closing the valve after 5 s lost 13 L,
  for one star, and sweeping doesn't forgive it. On Fast, closing it after 0.6 s lost 2 L and a star.
- Playing the rules, the coach lets this leak start in each of the four jobs, from the racking valve
  of the empty tank.

### Another way into the first review's bug

It doesn't take spilled sediment. In The night shift, couple the hoses backward, from Tank 1's bottom
valve to Tank 2's, open both valves and vents, and pump 80 L. Then follow the coach on Fast. Some
Pinot Noir now lies under the old Syrah in Tank 2, and needs a second rinse. The coach went straight
from 20 L a second and "Speed up if you like" to "Stop the pump". Generated play of the rules also
met a stop with no warning during a rinse, after wine had been pumped into the tub.

### For the owner to decide

- **The coach has the batch racked on top of a stray wine, with a clean tank standing empty.** Set up
  the form's own job with 200 L of Pinot Noir and rosé in the hoses. Let 5 L of rosé into Tank 2, and
  follow the coach. All 200 L join the rosé, though Tank 3 would hold them. That's "Nearly clean",
  with two stars.
- **With under 30 L of sediment, the help and the lesson can't be followed.** Set up 100 L on 10 L of
  sediment, and rack it as the help says. The pump cuts out with 20 L left, and the lesson is "Keep
  pumping until there's nothing in the tank but sediment". The racking valve gives no more, and the
  bottom valve gives the sediment first. Only the coach tells how, and own jobs start with it off.
- **A corrected job that's sent again looks just like the old one.** Send "Monday", change its liters,
  and send it again. The helper has two jobs with the same name, brief and question before deleting.
- **"Keep going" after an edit drops the stars without a word.** Rename a job during an attempt, keep
  going, and finish. The debrief shows three stars and the list none. "Try this job again" then plays
  the old job, whose stars are dropped too. README.md gives this rule, but the page doesn't.
- **On a phone held sideways (844 by 390), the coach doesn't scroll to its control,** as it does
  upright. Six highlights before the wine reached its tank were out of sight. With the pump's buttons
  in view, the coach's panel covered the sight glass.
- **On an upright phone, "Take that step back" can appear just where "Start pump" was.** Start against
  a closed valve, and tap again half a second later. The explanation is gone before it can be read.

### What else was tried, and held

- `stet release` passes. Following the coach 0.6 s late at each move that can't wait earns three
  stars in First racking. So does following it in the largest job, on a phone's screen with the
  processor slowed four times, where Fast ran at about 18 L a second.
- At six screen sizes, a halt's explanation and the debrief's heading came into view, and no toast
  covered "Stop pump".
- The keys work with the coach's switch in focus, and do nothing behind the form, the help or a
  question. A link that's pasted over the form keeps what was typed, and one that's pasted over a
  question starts its job if you agree. With storage blocked, a link's job starts, and the page says
  that it wasn't saved.
