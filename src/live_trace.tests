import system { FakeStdout }
import tasks
import ./kernel { Limits }
import ./programs { machine_with, main_command }

with Stdout, Console = FakeStdout.new()

// Makes a call, and another after `turns` turns, and then hangs.
fn hanging_program(turns: Int) -> Text {
  "sys close, 0; pause: add r2, 1; jlt r2, {turns * 5000}, pause; sys close, 1; hang: jump hang"
}

test "each line is flushed within a second, however slow or rare the calls are" {
  event_time = each(10ms, 33ms, 100ms)
  machine = machine_with(hanging_program(each(0..=20)))
  var trace = LiveTrace(), waiting_since: MonotonicTime? = none
  expect tracer.run(machine, main_command(), Limits { max_steps: 1_500_000 }, traced => {
    _ = tasks.sleep(event_time)
    if waiting_since is some(start) { expect Clock.monotonic() - start <= 1s }
    if traced is :call(_) and waiting_since is none { waiting_since = Clock.monotonic() }

    flushes = Stdout.flush.calls.size
    trace.show(traced)
    if Stdout.flush.calls.size > flushes { waiting_since = none }
  }) fails :out_of_steps

  expect waiting_since is none
  expect Stdout.out.utf8_lossy().lines().size == 2
}

test "a quick trace isn't flushed line by line" {
  var trace = LiveTrace()
  source = "more: sys close, 9; add r2, 1; jlt r2, 1000, more; sys exit, 0"
  _ = tracer.run(machine_with(source), main_command(), Limits {}, traced => trace.show(traced))
  expect Stdout.flush never called
}
