type TaskCount = Int where 1 <= it <= 13
type Time = Int where 0 <= it <= 5  // So few that there are many ties.
type Step = put(u8, Time) | remove(u8) | remove_first

fn earliest(times: [Int?]) -> Entry? {
  var best: Entry? = none
  for task, slot in times {
    time = slot else continue
    if best is some(entry) and entry.time <= time { continue }
    best = Entry { time, task }
  }

  best
}

test "a queue agrees with a list that's searched" (count: TaskCount, steps: List<Step>) {
  var queue = Queue(count), times = List<Int?>.filled(count, none)
  for step in steps {
    match step {
      :put(pick, time) => {
        queue.put(Int(pick) % count, time)
        times[Int(pick) % count] = time
      }
      :remove(pick) => {
        queue.remove(Int(pick) % count)
        times[Int(pick) % count] = none
      }
      :remove_first => if earliest(times) is some(entry) {
        queue.remove(entry.task)
        times[entry.task] = none
      }
    }

    expect queue.first() == earliest(times)
    expect every task in 0..count { queue.has(task) == (times[task] is not none) }
  }
}

test "a full queue of any size empties in order" {
  count = each(0..70)
  var queue = Queue(count)
  entries = List.filled_by(count, task => Entry { time: task * 37 % 11, task })
  for entry in entries { queue.put(entry.task, entry.time) }
  for entry in entries.sorted_by(entry => entry.time) {
    expect queue.first() == entry
    queue.remove(entry.task)
  }

  expect queue.is_empty()
}

test "the latest time isn't mistaken for a vacant leaf" {
  var queue = Queue(3)
  queue.put(2, Int.max_value() - 1)
  expect queue.first() == Entry { time: Int.max_value() - 1, task: 2 }
}
