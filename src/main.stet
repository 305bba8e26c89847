// The command line: reads the files that it names, and prints what the other modules work out.
import cli
import io
import system
import ./audit { Audit }
import ./crashes { Crashes }
import ./disk { Growth }
import ./kernel { Command, Limits, Unfinished }
import ./live_trace { LiveTrace }
import ./machine { Machine }
import ./named_paths { NamedPath }
import ./policy { Rule }
import ./policy_text
import ./recorder { Recorder }
import ./syntax { SyntaxError }
import ./trace_text
import ./tracer { Traced, TracedCall }
import ./tree
import ./widening { Threshold, Widening }

// Traces programs on a simulated machine, and drafts an allowlist of what they needed.
data Options { action: Action }

type Action =
  | trace(Runs)              // print each system call
  | learn(Runs, Learning)    // print a policy that allows the runs, with the evidence for each rule
  | check(PolicyFile, Runs)  // print what a policy would have refused, and if anything, exit with 1
  | tree(PolicyFile)         // draw the decision tree that a policy compiles to

data Runs {
  machines: MachineFiles,  // a file that describes the machine. Later ones add to earlier ones
  max_steps: Size?,        // give up on a run after N instructions
  // give up on a run whose files would grow by over N bytes
  max_disk: Growth = kernel.default_max_disk,
  commands: CommandLines,  // a program and its argument, in quotes. Each is a run on a new machine
}

data Learning {
  widen_at: Threshold = 3,   // how many different files earn a rule for their whole folder
  tree_at: Threshold?,       // how many different subfolders earn a rule for all below their folder
  private: List<NamedPath>,  // a path that no * or ** may cover, nor anything below it
  outputs: List<NamedPath>,  // a folder that's the tool's to fill, as are those below it
}

fn Learning.widening(self) -> Widening {
  Widening { folder_at: @widen_at, tree_at: @tree_at, private: @private, outputs: @outputs }
}

data PolicyFile {
  policy: cli.File,  // a file with what `learn` printed
}

type MachineFiles = List<cli.File> where it.size > 0
type CommandLines = List<Text> where it.size > 0

Options is cli.Cli { action as "COMMAND" }
Runs is cli.Cli { machines as "-m --machine FILE", commands as "RUN" }
Learning is cli.Cli { private as "--private PATH", outputs as "--output PATH" }
PolicyFile is cli.Cli { policy as "-p --policy FILE" }

// Each holds the message for the user.
type Failure = bad_input(Text) | unfinished_run(Text)

fn main() -> u8 {
  options = cli.read<Options>("sysrec") catch e { return cli.report(e) }
  if policy_option_count() > 1 {
    return cli.report(cli.invalid("sysrec", "--policy can be given only once"))
  }

  perform(options.action) catch failure {
    match failure {
      :bad_input(message) => report(2, message)
      :unfinished_run(message) => report(3, message)
    }
  }
}

// `cli.read` keeps only the last of them. Once it has accepted the arguments, any before `--` that
// starts like the option is one, since a value with a dash has to be joined to its own option.
fn policy_option_count() -> Size {
  arguments = Env.args()
  end = arguments.find_where(argument => argument == "--") else arguments.size
  arguments[..end].count(argument => argument.starts_with("-p") or argument.starts_with("--policy"))
}

fn report(exit_code: u8, message: Str) -> u8 {
  io.report(exit_code, "sysrec: {system.unquoted_line(message)}")
}

fn perform(action: Action) -> u8 {
  match action {
    :trace(runs) => print_trace(runs)
    :learn(runs, learning) => learn(runs, learning.widening())
    :check(file, runs) => return check(file.rules(), runs)
    :tree(file) => Console.print(tree.compile(file.rules()).drawing().trim_end())
  }

  0
}

fn print_trace(runs: Runs) {
  // It succeeds only if every run has finished.
  claim if succeeds {
    tracer.run never failed and tracer.run.calls.size == runs.commands.size
  }

  var trace = LiveTrace()
  machine = runs.machine()
  for index, line in runs.lines() {
    run_to_end(machine, runs.limits(), index + 1, line, traced => trace.show(traced))
    _ = Stdout.flush()  // The next run may hang.
  }
}

fn learn(runs: Runs, widening: Widening) {
  // It prints the recorder's policy, and apart from that only comments.
  claim before Console.print(line) {
    policy_text.statements(line).is_empty()
      or any Recorder.policy(_, used) returned text { used == widening and text == line + "\n" }
  }

  // If a run doesn't finish, there's no policy.
  claim before Recorder.policy(_, _) { visit_calls returned _ }

  var recorder = Recorder(runs.lines().map(line => Command.parse(line)))
  visit_calls(runs, (run, call) => recorder.record(run, call))
  Console.print(recorder.policy(widening).trim_suffix("\n"))
}

fn check(rules: [Rule], runs: Runs) -> u8 {
  // The exit code is the verdict of an audit against these rules.
  claim if succeeds {
    any Audit.passed(audit) returned passed {
      audit.rules() == rules and result == if passed { 0 } else { 1 }
    }
  }

  // If a run doesn't finish, there's no verdict.
  claim if succeeds { visit_calls returned _ }

  // However the runs end, the report is printed unless nothing was refused.
  claim after Audit.check(_, _, _) returned _ {
    Audit.passed returned true
      or any Audit.report(_) returned text { Console.print(text.trim_end()) called }
  }

  var audit = Audit(rules)
  visit_calls(runs, (run, call) => audit.check(run, call)) catch failure {
    // Without a refusal, a report on part of the calls would read like a pass.
    if not audit.passed() { Console.print(audit.report().trim_end()) }
    fail failure
  }

  Console.print(audit.report().trim_end())
  if audit.passed() { 0 } else { 1 }
}

// Passes `visit` each call with its run's number, and prints comments on how each run ended and on
// its crashes.
fn visit_calls(runs: Runs, visit: fn(Int, TracedCall)) {
  // It succeeds only if every run has finished.
  claim if succeeds {
    tracer.run never failed and tracer.run.calls.size == runs.commands.size
  }

  machine = runs.machine()
  for index, line in runs.lines() {
    run = index + 1
    var crashes = Crashes()
    run_to_end(machine, runs.limits(), run, line, traced => match traced {
      :call(call) => visit(run, call)
      :crash(crash) => crashes.add(crash)
      :still_running => {}
    })

    if crashes.summary() is some(summary) { Console.print("# run {run} had {summary}") }
    _ = Stdout.flush()  // The next run may hang.
  }
}

// Makes one run, and prints a comment with its exit code.
fn run_to_end(machine: Machine, limits: Limits, run: Int, line: [u8], visit: fn(Traced)) {
  title = "run {run}, {trace_text.quote(line)},"
  exit_code = tracer.run(machine, Command.parse(line), limits, visit) catch why {
    fail Failure.unfinished_run("{title} {explain(why)}")
  }

  Console.print("# {title} exited with {exit_code}")
}

fn Runs.machine(self) -> Machine {
  var machine = Machine {}
  for file in @machines { parse_file(file, text => machine.load(text)) }
  machine
}

fn Runs.limits(self) -> Limits { Limits { max_steps: @max_steps, max_disk: @max_disk } }

// The commands as they were typed, since a name on the machine needn't be UTF-8.
fn Runs.lines(self) -> List<List<u8>> { @commands.map(line => system.raw_name_bytes(line)) }

fn explain(why: Unfinished) -> Text {
  match why {
    :not_started(errno) => "couldn't start: {errno.name.upper_ascii()}"
    :deadlocked => "can't finish, since every process is waiting"
    :out_of_steps => "didn't finish within --max-steps"
    :out_of_disk => "didn't finish within --max-disk"
  }
}

fn PolicyFile.rules(self) -> List<Rule> { parse_file(@policy, text => policy_text.parse(text)) }

fn parse_file<T: Owned>(file: cli.File, parse: fn(Str) -> T fails SyntaxError) -> T {
  text = io.read_text(file.path()) catch e { fail Failure.bad_input("{e.unquoted()}") }
  parse(text) catch e { fail Failure.bad_input("{file}:{e.line}: {e.message}") }
}
