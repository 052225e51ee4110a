import system { FakeLog, FakeStdout }

test "a flicker sheds four routine jobs, and no vital job is late" {
  var stdout = FakeStdout.new()
  code = with Console = edit stdout, Log = FakeLog.new() { main() }
  expect code == 0
  expect stdout.out.utf8_lossy() == """
    The usual costs take 73.00% of the processor.
    To be safe after an overrun takes 98.08%.
    Vital deadlines are shortened to 25/52 of their periods.

    tick 402: flame watch #20 overran its usual 2 ticks, so routine work is suspended, with 3 jobs waiting
    tick 425: ware count #17 was shed on release, because flame watch #20 overran at tick 402
    tick 426: flame watch #21 also overran its usual 2 ticks, and took 6 ticks
    tick 427: burner trim #8 also overran its usual 5 ticks, and took 15 ticks
    tick 446: flame watch #22 also overran its usual 2 ticks, and took 6 ticks
    tick 448: heat limit #4 also overran its usual 5 ticks, and took 15 ticks
    tick 448: ware count #16 was shed after 0 ticks of work, because flame watch #20 overran at tick 402
    tick 448: gas totals #8 was shed after 0 ticks of work, because flame watch #20 overran at tick 402
    tick 448: trend chart #2 was shed after 0 ticks of work, because flame watch #20 overran at tick 402
    tick 448: no vital job is left, so routine work resumes after 46 ticks

    task          deadline   virtual   slowest  finished      shed
    flame watch         20         9         6        50         0
    burner trim         50        24        27        20         0
    heat limit         100        48        48        10         0
    ware count          25         -        12        38         2
    gas totals          50         -        32        19         1
    trend chart        200         -        85         4         1

    """
}
