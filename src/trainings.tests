// Training runs to generate. Their plans say what happens to each file, so a test can tell what a
// policy should allow without asking the tracer or the recorder.
import ./policy { Access }

pub table Folder | text: Str {
  root           | "/"
  below          | "/d/"
}

type Name = a | b | c

pub data File { folder: Folder, name: Name }

pub fn File.path(self) -> Text { "{@folder.text}{@name}" }

pub fn all_files() -> List<File> {
  Folder.all.flat_map(folder => Name.all.map(name => File { folder, name }))
}

// A run takes these in order, so that no file is deleted before its other uses.
pub table Use | access: Access | is_change: Bool {
  exec        | :exec          | false
  stat        | :stat          | false
  read        | :read          | false
  write       | :write         | true
  create      | :create        | true
  delete      | :delete        | true
}

type Spelling = absolute | relative | roundabout

// A plan's steps that create a file open it with these flags, which makes them another use too.
pub table Opening | flags: Str          | use: Use {
  to_write        | "WRITE|CREATE"      | :write
  to_read         | "READ|WRITE|CREATE" | :read
}

pub data Plan { program: File, spelling: Spelling, opening: Opening, steps: Steps }

type Steps = List<(Use, File)> where it.size <= 12
pub type Plans = List<Plan> where 1 <= it.size <= 4

// Whether some run makes a call that uses the file in that way.
pub fn is_used(plans: [Plan], use: Use, file: File) -> Bool {
  plans.any(
    plan => plan.steps.has((use, file))
      or (use == plan.opening.use and plan.steps.has((:create, file)))
  )
}

pub fn is_only_read_or_run(plans: [Plan], file: File) -> Bool {
  (plans.any(plan => plan.program == file)
      or is_used(plans, :exec, file)
      or is_used(plans, :read, file))
    and not is_used(plans, :write, file)
    and not is_used(plans, :delete, file)
}

// Whether it was read, run or passed to `stat`.
pub fn is_input(plans: [Plan], file: File) -> Bool {
  plans.any(plan => plan.program == file)
    or [Use.exec, :stat, :read].any(use => is_used(plans, use, file))
}

// Every file is the same program. It follows the plan whose index is its argument, if it has one,
// and then crashes, so that an empty plan makes no call at all.
pub fn machine_file(plans: Plans) -> Text {
  var source = "loadb r2, r1; sub r2, 0x30;"
  for index, plan in plans {
    source += "jne r2, {index}, after{index};"
    for (use, file) in plan.steps.sorted_by(step => Int(step.0)) {
      source += "{source_for(use, file.path(), plan.opening)};"
    }

    source += "after{index}:;"
  }

  source += `div r1, 0; spawn: sys fork; jne r0, 0, parent; sys exec, r3, ""; parent: sys wait, r0; ret`
  all_files().map(file => "program {file.path()};{source};end").join(";").replace(";", "\n")
}

fn source_for(use: Use, path: Str, opening: Opening) -> Text {
  match use {
    :exec => "set r3, \"{path}\"; call spawn"
    :stat => "sys stat, \"{path}\""
    :read => "sys open, \"{path}\", READ"
    :write => "sys open, \"{path}\", WRITE"
    :create => "sys open, \"{path}\", {opening.flags}"
    :delete => "sys unlink, \"{path}\""
  }
}

// The runs as they're written on the command line.
pub fn operands(plans: Plans) -> Text {
  var text = ""
  for index, plan in plans {
    path = plan.program.path()
    text += match plan.spelling {
      :absolute => " '{path} {index}'"
      :relative => " '{path[1..]} {index}'"
      :roundabout => " './d/../{path}/ {index}'"
    }
  }

  text
}
