import ./task { Task }

const flame = Job { task: 0, number: 2, released: 40, deadline: 60, ticks_used: 4 }
const overrun = Overrun { at: 45, job: flame, suspended: 1 }

fn tally(released: Int, ticks_used: Int) -> Job {
  Job { task: 1, number: 8, released, deadline: released + 5, ticks_used }
}

fn explained(at: Int, job: Job, what: Happening) -> Text {
  plan = Plan([Task.vital("flame", 20, 4, 14), Task.routine("tally", 5, 2)])
  Event { at, job, what }.explain(plan)
}

test "a shed job's line says how far it got, and which overrun is to blame" {
  expect explained(50, tally(44, 1), :shed(overrun))
    == "tick 50: tally #8 was shed after 1 tick of work, because flame #2 overran at tick 45"

  expect explained(45, tally(45, 0), :shed(overrun))
    == "tick 45: tally #8 was shed on release, because flame #2 overran at tick 45"
}

test "a job that's put aside has a line like a shed one's" {
  expect explained(47, tally(44, 1), :put_aside(overrun))
    == "tick 47: tally #8 was put aside after 1 tick of work, because flame #2 overran at tick 45"

  expect explained(46, tally(46, 0), :put_aside(overrun))
    == "tick 46: tally #8 was put aside on release, because flame #2 overran at tick 45"
}

test "a job that was put aside on release and is shed later gives its work, even if there's none" {
  expect explained(51, tally(46, 0), :shed(overrun))
    == "tick 51: tally #8 was shed after 0 ticks of work, because flame #2 overran at tick 45"
}

test "a job that caught up says how long it had left" {
  expect explained(50, tally(46, 2), :caught_up)
    == "tick 50: tally #8 caught up, with 1 tick to spare"
  expect explained(51, tally(46, 2), :caught_up)
    == "tick 51: tally #8 caught up, with 0 ticks to spare"
}

test "a withdrawn job's line gives its work, even in the tick of its release" {
  expect explained(46, tally(46, 0), :withdrawn)
    == "tick 46: tally #8 was withdrawn after 0 ticks of work"
  expect explained(48, tally(46, 1), :withdrawn)
    == "tick 48: tally #8 was withdrawn after 1 tick of work"
}

test "the other events have lines too" {
  expect explained(45, flame, :finished)
    == "tick 45: flame #2 finished in 4 ticks, with 15 to spare"
  expect explained(42, tally(40, 2), :cut_off)
    == "tick 42: tally #8 was cut off: it wasn't done in 2 ticks, the most that its task declared"

  expect explained(45, flame, :overran(overrun))
    == "tick 45: flame #2 overran its usual 4 ticks, so routine work is suspended, with 1 job waiting"

  expect explained(50, flame, :resumed(overrun))
    == "tick 50: no vital job is left, so routine work resumes after 5 ticks"
}
