// What every scene needs. A scene is a test that runs the real main on a simulated machine, with
// the real Python. This folder has a file of them for each topic.
import server/scenarios { CommandResult }
import ../main

// The text of the two files that the program reads.
pub data Files { menu: Text, kitchen: Text }

// Runs a scene on a machine that has them as "menu" and "kitchen".
pub fn with_files(files: Files, scene: fn()) {
  disk: List<(Str, [u8])> = [("menu", files.menu), ("kitchen", files.kitchen)]
  scenarios.run(main.main, autostart: false, files: disk, scene)
}

// Runs the program on the scene's two files. The arguments are quoted as in a shell.
pub fn run_program(arguments: Str) -> CommandResult {
  scenarios.run_command("{arguments} --menu menu --kitchen kitchen")
}

// Replaces `before`, which has to be in the file just once.
pub fn edit_file(path: Str, before: Str, after: Str) {
  text = scenarios.read_file(path) else panic("no such file")
  expect text.count(before) == 1
  scenarios.write_file(path, text.replace(before, after))
}

// The lines that a report has under an allergen's verdict.
pub fn lines_under(report: Str, allergen: Str) -> List<Text> {
  (_, some(rest)) = report.cut_text("\n  {allergen}: ") else return []
  var lines = List<Text>()
  for line in rest.lines()[1..] {
    if not line.starts_with("    ") { break }
    lines.push(line)
  }

  lines
}
