import ./kernel { Limits }
import ./programs { machine_with, main_command }

// Each of these programs ends by running into its data, and crashing.
fn trace_of(source: Str) -> List<Text> {
  var lines = List<Text>()
  _ = tracer.run(
    machine_with(source),
    main_command(),
    Limits { max_steps: 1000 },
    traced => if line(traced) is some(text) { lines.push(text) },
  )
  lines
}

fn first_call(source: Str) -> Text { trace_of(source)[0].trim_prefix("[1 /bin/main] ") }

test first_call {
  `sys exec, "a", "\t\"\\"`     => `exec(/a, "\t\"\\") = NOT_PROGRAM`
  `sys list, ".", 0, buffer, 9` => `list(/, 0, "a", 9) = 1`
  `sys rename, "a", "b\x1b"`    => "rename(/a, /b%1B) = 0"
  `sys pipe, buffer`            => "pipe([3, 4]) = 0"
  `sys wait, -1`                => "wait(4294967295) = NO_CHILD"
  `sys connect, 65531`          => "connect(?) = BAD_ADDRESS"
  `push 99; pop r2; trap r2`    => "call_99(?) = BAD_CALL"
}

test "long data is cut short" {
  expect first_call("sys write, 1, \"{"x".repeat(33)}\", 33")
    == "write(1<console>, \"{"x".repeat(32)}\"..., 33) = 33"
}

expect trace_of("jump 65529") == ["[1] crashed: bad address at 0xfff9"]
