import ./calls
import ./machine { Machine }
import ./named_paths { NamedPath }
import ./names
import ./programs { each_call, machine_with, main_command }
import ./recorder { Recorder }
import ./samples { widen_at }
import ./widening { Widening }

fn machine_for(source: Str) -> Machine {
  machine_with(source, `file /d/a "1"; file /d/b "2"; file /d/* "3"; server 1.2.3.4:5 ""`)
}

fn audited(policy_file: Str, source: Str) -> Audit {
  var audit = Audit(policy_text.parse(policy_file))
  _ = each_call(machine_for(source), call => audit.check(1, call))
  audit
}

fn refused(policy_file: Str, source: Str) -> List<Text> {
  audited(policy_file, source).refused.by_need
    .map((need, _) => policy_text.rule_text(need.exact_rule()))
}

test "a program can't get out of a folder by its spelling, or by moving a file into it" {
  rules = "read /d/*\nwrite /d/*\ncreate /d/*\ndelete /d/*"
  expect refused(rules, `sys open, "/d/../a", READ`) == ["read /a"]
  expect refused(rules, `sys rename, "/a", "/d/x"`) == ["read /a", "delete /a"]
  expect refused(rules, `sys rename, "/d/a", "/a"`) == ["write /a", "create /a"]
}

test "a child's write through a duplicate is refused" {
  source =
    `sys open, "a", READ|WRITE; sys dup2, 3, 1; sys fork; jne r0, 0, buffer; sys write, 1, 0, 1`
  expect refused("read /a\nwrite console\ncall dup2\ncall fork", source) == ["write /a"]
}

test "a write through a handle whose file has moved takes permission for both paths" {
  source = `sys open, "a", READ|WRITE; sys rename, "a", "/d/a"; sys write, 3, 0, 1`
  moving = "read /a\ndelete /a\ncreate /d/a\n"
  expect refused(moving + "write /a", source) == ["write /d/a"]
  expect refused(moving + "write /d/a", source) == ["write /a"]
}

table Name | text: Str {
  a        | "/a"
  d        | "/d"
  relative | "a"
  above    | "../d/b"
  star     | "/d/*"
  odd      | `/d/x y\n\xff`
  new      | "new"
}

type SmallHandle = Int where 0 <= it <= 5

type Step =
  | open(Name, flags: OpenFlags)
  | on_path(PathCall, Name)
  | on_handle(HandleCall, SmallHandle)
  | rename(Name, Name)
  | list(Name)
  | dup2(SmallHandle, SmallHandle)
  | connect
  | fork

type OpenFlags = Int where 1 <= it <= 15
type PathCall = stat | chdir | mkdir | rmdir | unlink
type HandleCall = read | write
type Steps = List<Step> where it.size <= 40

// `between` is more source, for before and after each step.
fn source_for(steps: [Step], between: Str = "") -> Text {
  var source: Text = between
  for index, step in steps {
    source += match step {
      :open(name, flags) => "sys open, \"{name.text}\", {flags};"
      :on_path(call, name) => "sys {call}, \"{name.text}\";"
      :on_handle(call, handle) => "sys {call}, {handle}, buffer, 2;"
      :rename(from, to) => "sys rename, \"{from.text}\", \"{to.text}\";"
      :list(name) => "sys list, \"{name.text}\", 0, buffer, 64;"
      :dup2(from, to) => "sys dup2, {from}, {to};"
      :connect => `sys connect, "\x01\x02\x03\x04\x00\x05";`
      :fork => "sys fork; jeq r0, 0, child{index}; sys wait, r0; sys exit, 0; child{index}:;"
    }

    source += between
  }

  source
}

test "a policy that's printed and read back allows its training run" (steps: Steps) {
  check_own_policy(source_for(steps), widen_at(2))
}

test "a policy with trees and a private path allows its training run" (
  steps: Steps,
  private: Name?,
) {
  subfolders = `sys mkdir, "/d/p"; sys open, "/d/p/f", READ|WRITE|CREATE; sys close, r0; `
    + `sys mkdir, "/d/q"; sys open, "/d/q/f", WRITE|CREATE; sys close, r0;`
  var widening = Widening { folder_at: 2, tree_at: 2 }
  if private is some(name) {
    widening.private.push(NamedPath { path: names.resolve("/", name.text) })
  }

  check_own_policy(subfolders + source_for(steps), widening)
}

fn check_own_policy(source: Str, widening: Widening) {
  var recorder = Recorder([main_command()])
  _ = each_call(machine_for(source), call => recorder.record(1, call))
  policy_file = recorder.policy(widening)
  expect audited(policy_file, source).passed()

  // It has nothing to spare, either.
  rules = policy_text.rules_in(policy_file)
  for dropped in rules {
    expect not audited(rules.filter(rule => rule != dropped).join("\n"), source).passed()
  }
}

// Stats each of the places that the steps are likely to change.
const look_around = ["/a", "/d", "/d/a", "/d/b", "/d/*", `/d/x y\n\xff`, "/new", "/d/new"]
  .map(path => "sys stat, \"{path}\";")
  .join("")

fn check_changes(steps: [Step]) {
  var last_seen = Map<List<u8>, calls.Outcome>(), needed_since = Set<Need>()
  var earlier_paths = Map<List<u8>, List<List<u8>>>()
  _ = each_call(machine_for(source_for(steps, look_around)), call => {
    if call.outcome is :ok(_) {
      needed = needs.of(call)
      needed_since.extend(needed)

      // A handle keeps the path that it was opened by, so its write counts for where the file is
      // now.
      if call.request is :rename(from, to) {
        moved = (earlier_paths.swap_remove(from) else []) + [from]
        earlier_paths[to] = moved
      } else if call.request is :write(_, _) {
        for now, earlier in earlier_paths {
          if earlier.has(needed[0].target) {
            needed_since.add(Need { access: :write, target: now })
          }
        }
      }
    }

    :stat(target) = call.request else return
    if last_seen.put(target, call.outcome) is some(before) and before != call.outcome {
      kinds: List<policy.Access> = match (before, call.outcome) {
        (:ok(_), :ok(_)) => [:write]
        (:ok(_), :error(_)) => [:delete]
        (:error(_), :ok(_)) => [:create]
        (:error(_), :error(_)) => [:mkdir, :rmdir]
      }

      expect kinds.any(access => needed_since.has(Need { access, target }))
    }

    needed_since.retain(need => need.target != target)
  })
}

test "a report names all that the calls lacked" (steps: Steps) {
  source = source_for(steps) + `sys exec, "/a", ""`
  report = audited("", source).report()
  var expected = Set<Text>()
  _ = each_call(machine_for(source), call => {
    verdict = if call.outcome is :ok(_) { "refused" } else { "failed" }
    for need in needs.of(call) {
      expected.add("{verdict}: {policy_text.rule_text(need.exact_rule())}")
    }
  })

  listed = report.lines().map(line => line.cut('#').0.trim()).filter(line => not line.is_empty())
  expect listed.map(line => "{line}").sorted() == expected.keys().sorted()
}

test "nothing on the disk changes unless a call needed that kind of change" (steps: Steps) {
  check_changes(steps)
}

test "a file that's made again, or moved while it's open, changes only as its calls needed" {
  check_changes([:rename(:a, :star), :open(:a, 7)])
  check_changes([:rename(:star, :a), :open(:a, 2), :rename(:a, :star), :on_handle(:write, 3)])
}

// Each of these files starts with a byte of its own, which shows when it's read from any path.
table Secret | path: Str | first_byte: u8 {
  outside    | "/a"      | 'a'
  one        | "/d/a"    | '1'
  two        | "/d/b"    | '2'
}

table Opening | flags: Str {
  writing     | "WRITE"
  creating    | "WRITE|CREATE"
  reading     | "READ|WRITE|CREATE"
  emptying    | "READ|WRITE|TRUNCATE"
  failing     | "WRITE|CREATE|EXCLUSIVE|TRUNCATE"
}

type Trick = open(Secret, Opening) | rename(Secret, Secret) | unlink(Secret) | fork
type Tricks = List<Trick> where it.size <= 8

test "whatever it renames, a run can't read a file whose first path it may not" (tricks: Tricks) {
  tried = tricks.map(trick => match trick {
    :open(file, opening) => "sys open, \"{file.path}\", {opening.flags}; sys read, r0, buffer, 1;"
    :rename(from, to) => "sys rename, \"{from.path}\", \"{to.path}\";"
    :unlink(file) => "sys unlink, \"{file.path}\";"
    :fork => "sys fork; jne r0, 0, 60000;"
  })

  for last in Secret.all {
    source = tried.join("") + "sys open, \"{last.path}\", READ; sys read, r0, buffer, 1; div r1, 0"
    var bytes_read = List<u8>()
    _ = each_call(
      machine_for(source),
      call => if call.request is :read(_, buffer) and call.outcome is :ok(1) {
        bytes_read.push(call.memory[buffer.start])
      },
    )

    lacking = refused("", source)
    for secret in Secret.all {
      if bytes_read.has(secret.first_byte) { expect lacking.has("read {secret.path}") }
    }
  }
}
