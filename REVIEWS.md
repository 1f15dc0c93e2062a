# Reviews

## 2027-01-09, after "Sweep the floor"

### One bug

**Once some sediment has been spilled, the coach gives no warning before wine follows the sediment.**

- Input: in First racking, with the coach on, let 10 L of sediment pour from Tank 1's bottom valve,
  close it, and sweep. Choose Fast, and follow the coach. After the racking valve, it has the intake
  moved to the bottom valve, to draw off 20 L of sediment ahead of the last 10 L of Pinot Noir. Start
  the pump, and stop it 1.5 s after the coach says to.
- The right answer: README.md says, "Where the coach draws sediment off ahead of the last wine, it
  slows the pump for the last 5 L", and that it "slows the pump before a change". An own job that
  begins with 20 L of sediment does get those 5 s at 1 L a second, and "The sediment is nearly off.
  Be ready to stop the pump".
- What it did: it ran at 20 L a second down to the last liter of sediment, and said "The Pinot Noir
  is going across. Speed up if you like". The glass showed only wine. It slowed, and said "Stop the
  pump", only when no sediment was left, which gives one second to act. The debrief had two stars,
  and "1 L of Pinot Noir went through an unrinsed line", blamed on the coupling that the coach asked
  for.
- It's the same in Friday's Syrah (the ticket's case 8) with 20 L of its 40 L of sediment spilled
  and swept. Both were seen in Chromium. Generated play of the rules met it in each of the four jobs.

### For the owner to decide

The program does each of these as README.md says, but a helper could be caught out.

- **Swept wine isn't forgiven.** The ticket forgives any swept spill. In First racking, pour 10 L
  from Tank 1's racking valve, sweep, and follow the coach: the finding stays, and it's one star.
  README.md asks about this, and gives its reason.
- **A swept spill of water can still make a job impossible, and the coach says so only at the end.**
  Give Friday's Syrah the 70 L of water that the form asks for, spill 1 L, sweep, and follow the
  coach. It says to go back once 799 of the 800 L are racked, and that takes 26 presses of Undo.
- **The coach says to finish with a wet floor.** Spill 10 L of water and follow it. "Everything is
  closed. Finish the job" earns one star, where a sweep first would earn three. The ticket asks for
  that, but the finding's lesson doesn't mention sweeping either.
- **The coach has unrinsed wine sent into the clean tank, if it's already in the hoses.** In First
  racking, draw 20 L of Pinot Noir behind the rosé, and then follow the coach. It has those 20 L
  sent into a tank with the rest, and never suggests Undo, which would have saved them.
- **A damaged list of own jobs vanishes without a word.** With the saved list cut short by hand,
  the page lists no own jobs and says nothing. The next save starts a new list. The old text stays
  in the browser's storage, where the page doesn't offer it.
- In the ticket's case 4, the debrief says "No wine was spilled", though 28 L of the last job's rosé
  was spilled and swept.

### What else was tried, and held

- In Chromium: a spill of 4,200 L from four valves at once, swept, undone and swept again, with
  every row of the debrief adding up; 1,000 liters by a held N key in a 2,000 L tank; double clicks
  on Sweep, Finish and Save; one job edited in two tabs; full storage, which the page reports; and
  400 random steps. Pictures were looked at on a laptop and a phone.
- In the form: names with emoji, a byte-order mark, a NUL or `__proto__`, each across a reload; and
  numbers such as -0, 1e1, 4,0 and the ends of a 64-bit integer.
- In the rules: 2,500 generated attempts that follow the coach, with swept spills and liters drawn
  from any valve along the way. None panicked, halted or went round in circles.
