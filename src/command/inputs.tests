// The one way that this folder's tests describe a stand, and run the command on it.
import server/scenarios { CommandResult, run_command }
import ../main { with_tool }

// What the operator writes. By default it's examples/small.json, and a test names what differs.
// Each text is JSON, so that it can be wrong.
pub data Input {
  parties: List<(Text, Int, Int, Int)> = solos_and_couples(1, 1),  // name, people, bags and share
  own: List<(Text, Text)> = [],  // a type's name and its `allowed`
  boats: List<(Text, Int, Int)> = [("taxi", 2, 0)],  // name, seats and bags
  rules: Text? = `{"name": "next", "window": 2}`,  // None leaves the field out.
  search_window: Int? = none,
  allowed: Text = `{"passes": 1}`,
}

pub fn solos_and_couples(solos: Int, couples: Int) -> List<(Text, Int, Int, Int)> {
  [("solo", 1, 0, solos), ("couple", 2, 0, couples)]
}

pub fn Input.json(self) -> Text {
  require @own.all(((name, _)) => @parties.any(party => party.0 == name))

  parties = @parties.map(((name, people, bags, share)) => {
    var fields = "\"name\": \"{name}\", \"people\": {people}, \"bags\": {bags}, \"share\": {share}"
    if @own.first_where(own => own.0 == name) is some((_, allowed)) {
      fields.add(", \"allowed\": {allowed}")
    }

    "\{{fields}}"
  })

  boats = @boats.map(((name, seats, bags)) => {
    "\{\"name\": \"{name}\", \"seats\": {seats}, \"bags\": {bags}}"
  })

  var fields = "\"parties\": [{parties.join(", ")}], \"boats\": [{boats.join(", ")}]"
  if @rules is some(rules) { fields.add(", \"rules\": [{rules}]") }
  if @search_window is some(window) { fields.add(", \"search\": \{\"window\": {window}}") }
  "\{{fields}, \"allowed\": {@allowed}}"
}

fn run_on(input: Input, options: Str) -> CommandResult {
  var run = CommandResult {}
  with_tool(() => { run = run_command("{options} -", input: input.json()) })
  run
}

// Expects the command to succeed with no message, and returns its report.
pub fn report_on(input: Input, options: Str = "") -> Text {
  run = run_on(input, options)
  expect run == CommandResult { stdout: run.stdout }
  run.stdout
}

// Expects the command to exit with 1 and no report, and returns its message.
pub fn error_on(input: Input) -> Text {
  run = run_on(input, "")
  expect run == CommandResult { exit_code: 1, stderr: run.stderr }
  run.stderr
}
