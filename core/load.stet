// Adds up the shares of the processor that tasks need, with no rounding.

import big { Integer }
import ./fraction { floor_div }
import ./task { Span, Task }

// Three sums of cost / period. Each is a numerator over `whole`, which every period divides.
internal data Loads { whole: Integer, routine: Integer, usual: Integer, pessimistic: Integer }

internal fn loads_of(tasks: [Task]) -> Loads {
  spec whole = result.whole.value()

  claim is_common_period(whole, tasks)
  claim result.routine.value() == routine_work(tasks, whole)
  claim result.usual.value() == usual_work(tasks, whole)
  claim result.pessimistic.value() == pessimistic_work(tasks, whole)
  claim 0 <= result.routine.value() and 0 <= result.usual.value() <= result.pessimistic.value()

  common = common_period(tasks)
  zero = Integer.from_int(0)
  var routine = copy zero, usual = copy zero, pessimistic = copy zero
  for at, task in tasks {
    invariant routine.value() == routine_work(tasks[..at], common.value())
    invariant usual.value() == usual_work(tasks[..at], common.value())
    invariant pessimistic.value() == pessimistic_work(tasks[..at], common.value())
    invariant 0 <= routine.value() and 0 <= usual.value() <= pessimistic.value()

    jobs = floor_div(common, Integer.from_int(task.period))
    if task.is_vital {
      usual = usual.add(jobs.mul_int(task.usual_cost))
      pessimistic = pessimistic.add(jobs.mul_int(task.pessimistic_cost))
    } else {
      routine = routine.add(jobs.mul_int(task.usual_cost))
    }
  }

  Loads { whole: common, routine, usual, pessimistic }
}

// Returns the least common multiple of the periods.
fn common_period(tasks: [Task]) -> Integer {
  claim is_common_period(result.value(), tasks)

  var common = Integer.from_int(1)
  for task in tasks { common = common.mul_int(missing_factor(common, task.period)) }

  common
}

// Returns what n has to be multiplied by for the period to divide it.
fn missing_factor(n: Integer, period: Span) -> Int {
  claim result >= 1
  claim if n.value() > 0 { n.value() * result % period == 0 }

  division = n.div_rem_floor(Integer.from_int(period)) else panic("a period is never zero")
  remainder = division.remainder.to_int() else panic("a remainder is less than its period")
  period / period.gcd(remainder)
}

internal spec fn is_common_period(length: Int, tasks: [Task]) -> Bool {
  length > 0 and every task in tasks { length % task.period == 0 }
}

// The work that's released in a common period of this length, by routine tasks, by vital tasks at
// their usual costs, and by vital tasks at their pessimistic costs.
internal spec fn routine_work(tasks: [Task], length: Int) -> Int {
  tasks.sum(task => if task.is_vital { 0 } else { length / task.period * task.usual_cost })
}

internal spec fn usual_work(tasks: [Task], length: Int) -> Int {
  tasks.sum(task => if task.is_vital { length / task.period * task.usual_cost } else { 0 })
}

internal spec fn pessimistic_work(tasks: [Task], length: Int) -> Int {
  tasks.sum(task => if task.is_vital { length / task.period * task.pessimistic_cost } else { 0 })
}
