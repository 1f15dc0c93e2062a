// An exercise, and the earlier versions of it that Undo and "Redo from step" go back to.
import ./exercise { Exercise }
import ./fitting { End, Valve, Vessel }
import ./job { Job }
import ./move { Move }

// There's an earlier version from just before each of the learner's moves but a stop, oldest first.
pub type Attempt { pub readonly exercise: Exercise, earlier: List<Exercise> = [] }
  // None is ever forgotten, so it's always possible to go back to the start.
  claim (@earlier.first() else @exercise).log.is_empty()
  claim every at, version in @earlier { leads_to(version, @earlier.get(at + 1) else @exercise) }
  // Each Undo takes back exactly one move that isn't a stop.
  claim every at, version in @earlier {
    is_one_move_on(version, @earlier.get(at + 1) else @exercise)
  }

pub fn Attempt.new(take job: Job) -> Attempt {
  claim identical(result.exercise, Exercise(job)) and result.earlier.is_empty()

  Attempt { exercise: Exercise(job) }
}

pub fn Attempt.can_undo(self) -> Bool { not @earlier.is_empty() }

pub fn Attempt.make(edit self, move: Move) {
  claim identical(@exercise, made(old @exercise, move))
  claim if move == :stop_pump {
    identical(@earlier, old @earlier)
  } else {
    is_remembered(old self, self)
  }

  before = copy @exercise
  @exercise.make(move)
  if move != :stop_pump and @exercise.log != before.log { @earlier.push(before) }
}

// Moves a hose to a valve, or to its stand, as one thing to undo. It stays where it is if that
// valve has a hose already.
pub fn Attempt.move_hose(edit self, end: End, to: Valve?) {
  claim is_remembered(old self, self)
  claim identical(@exercise.cellar, old @exercise.cellar)
  claim if old @exercise.is_over()
      or (to is some(valve) and old @exercise.setup.has_hose_on(valve)) {
    identical(self, old self)
  } else {
    @exercise.setup.coupling(end) == to
  }

  // Nothing else is touched, and no loss comes or goes.
  spec was = old @exercise.setup
  claim every other: End {
    other == end or @exercise.setup.coupling(other) == was.coupling(other)
  }

  claim every valve: Valve { @exercise.setup.is_open(valve) == was.is_open(valve) }
  claim every vessel: Vessel { @exercise.setup.is_vented(vessel) == was.is_vented(vessel) }
  claim @exercise.setup.lever == was.lever and @exercise.losses == old @exercise.losses

  if to is some(valve) and @exercise.setup.has_hose_on(valve) { return }
  before = copy @exercise
  if before.setup.coupling(end) is some(valve) { @exercise.make(:uncouple(end, valve)) }
  if to is some(valve) { @exercise.make(:couple(end, valve)) }
  if @exercise.log != before.log { @earlier.push(before) }
}

pub fn Attempt.run_pump(edit self) {
  claim identical(@exercise, pumped(old @exercise))
  claim identical(@earlier, old @earlier)

  @exercise.run_pump()
}

pub fn Attempt.run_leak(edit self, valve: Valve) {
  claim identical(@exercise, leaked(old @exercise, valve))
  claim identical(@earlier, old @earlier)

  @exercise.run_leak(valve)
}

// Takes back the learner's last move that isn't a stop, and all that flowed after it.
pub fn Attempt.undo(edit self) {
  claim if old @earlier.is_empty() {
    identical(self, old self)
  } else {
    is_back_at(old @earlier.size - 1, old self, self)
  }

  @exercise = @earlier.pop() else return
  @pause()
}

// Goes back to just before this step of the log, which the debrief never asks of a stop.
pub fn Attempt.go_back_to(edit self, step: Size) {
  require step < @exercise.log.size
  claim is_back_at(@earlier.size, old self, self)

  // It picks the latest version that doesn't have this step.
  claim every at, version in old @earlier {
    if at >= @earlier.size { (version.log.size <= step) == (at == @earlier.size) }
  }

  // A stop is the one step that has no version from just before it.
  claim if old @exercise.log[step].move != :stop_pump {
    identical(@exercise.cellar, old @exercise.cellars_before[step])
  }

  spec before = self
  while @exercise.log.size > step {
    invariant @earlier.size <= before.earlier.size
      and identical(@earlier, before.earlier[..@earlier.size])
    invariant identical(@exercise, before.earlier.get(@earlier.size) else before.exercise)

    invariant if before.exercise.log[step].move != :stop_pump {
      if @exercise.log.size > step {
        @exercise.log[step].move != :stop_pump
          and identical(@exercise.cellars_before[step], before.exercise.cellars_before[step])
      } else {
        identical(@exercise.cellar, before.exercise.cellars_before[step])
      }
    }

    @exercise = @earlier.pop() else panic("the first version has no steps")
  }

  @pause()
}

// The learner needs a moment after going back, so the pump is stopped for them.
fn Attempt.pause(edit self) { @exercise.make(:stop_pump) }

// A claim can't make a call that edits, so these three return what it would leave.
fn made(take exercise: Exercise, move: Move) -> Exercise {
  var after = exercise
  after.make(move)
  after
}

fn pumped(take exercise: Exercise) -> Exercise {
  var after = exercise
  after.run_pump()
  after
}

fn leaked(take exercise: Exercise, valve: Valve) -> Exercise {
  var after = exercise
  after.run_leak(valve)
  after
}

// Whether the version from before is kept. It needn't be if nothing came of the move.
spec fn is_remembered(before: Attempt, after: Attempt) -> Bool {
  identical(after.earlier, before.earlier + [before.exercise])
    or (identical(after.earlier, before.earlier)
      and after.exercise.log == before.exercise.log
      and identical(after.exercise.cellar, before.exercise.cellar))
}

// Whether everything is as it was in this earlier version, except that the pump is off.
spec fn is_back_at(at: Int, before: Attempt, after: Attempt) -> Bool {
  0 <= at < before.earlier.size
    and identical(after.earlier, before.earlier[..at])
    and identical(after.exercise, made(before.earlier[at], :stop_pump))
    and after.exercise.status != :pumping
}

// Whether the next version only adds steps to this one, which were made with this one's cellar.
spec fn leads_to(version: Exercise, next: Exercise) -> Bool {
  version.log.size <= next.log.size and every at, step in next.log {
    if at < version.log.size {
      step.move == version.log[at].move
        and identical(next.cellars_before[at], version.cellars_before[at])
    } else {
      step.move == :stop_pump or identical(next.cellars_before[at], version.cellar)
    }
  }
}

// Whether the learner made exactly one move between these versions, not counting stops.
spec fn is_one_move_on(version: Exercise, next: Exercise) -> Bool {
  first = version.log.size
  has_new_step = first < next.log.size and next.log[first].move != :stop_pump

  // A run of nudges is one step of the log, and moving a hose between valves is two.
  is_further_nudge = version.log.last()?.move == :nudge and next.strokes.size > version.strokes.size
  (has_new_step or is_further_nudge) and every at in first + 1..next.log.size {
    next.log[at].move == :stop_pump
      or (at == first + 1
        and next.log[first].move is :uncouple(end, _)
        and next.log[at].move is :couple(same, _)
        and same == end)
  }
}
