// Runs to generate, in which a first process forks some children, and each ends in its own way.

table Ending     | source: Str      | is_crash: Bool {
  exits          | "sys exit, 0"    | false
  exits_with_255 | "sys exit, 255"  | false
  divides        | "div r0, 0"      | true
  loads          | "load r0, 65535" | true
  meets_zeros    | "jump 40000"     | true
}

// A process works for some turns, so that the processes overlap. Then it ends, in the program that
// it began with or in one of its own.
data Life { turns: Turns, execs: Bool, ending: Ending }

type Turns = Int where 0 <= it <= 2
type Children = List<Life> where it.size <= 4

pub data Family { first: Life, children: Children, waits: Bool }
pub type Families = List<Family> where 1 <= it.size <= 3

// By process number, from 1.
fn Family.lives(self) -> List<Life> { [@first] + @children }

pub fn Family.crash_count(self) -> Int { @lives().count(life => life.ending.is_crash) }

// The program that a process ends in, as a call's line shows it.
pub fn Family.last_program(self, run: Int, pid: Int) -> Text {
  if @lives()[pid - 1].execs { "/own%0A{run}/{pid}" } else { "/run{run}" }
}

// Run N starts with /runN.
pub fn machine_file(families: Families) -> Text {
  var text = ""
  for index, family in families { text += family.programs(index + 1) }
  text.replace(";", "\n")
}

fn Family.programs(self, run: Int) -> Text {
  var shared = "program /run{run};", own = ""
  for child in 2..=@lives().size { shared += "sys fork; jeq r0, 0, life{child};" }
  if @waits { shared += "sys wait, 2;" }

  for index, life in @lives() {
    pid = index + 1
    path = "\"/own\\n{run}/{pid}\""
    own += "program {path}; {life.ending.source}; end;"
    shared += "life{pid}: add r2, 1; jlt r2, {life.turns * 5000}, life{pid};"
    shared += "sys exec, {if life.execs { path } else { `"/missing"` }}, \"\"; {life.ending.source};"
  }

  "{shared}end;{own}"
}
