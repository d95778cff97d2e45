// A path never breaks the line that it's printed in.
import faketree { Change, Error, Escape, Fault, OpenHandle, Report, Tree }
import ./helpers/fixtures { tree_with_tool }

test "a newline in a name prints as two characters, in each kind of line" {
  var run = tree_with_tool().start(permitted: [], quota: 100)
  path = "/app/a\nb"
  file = run.open(path, :create_new)
  run.script(Fault { reason: :busy, operations: [:read], path })
  run.script(Fault { reason: :power_cut, operations: [:append] })
  expect run.append(file, "x") fails error and error.path == path
  expect run.report().changes == [:added(path)]
  expect "{run.report()}".lines() == [
    `added /app/a\nb`,
    `not permitted: added /app/a\nb`,
    `escaped: open /app/a\nb changed /app/a\nb`,
    `left open: /app/a\nb`,
    `never struck: busy for read at /app/a\nb, after 0`,
    `power cut: append /app/a\nb`,
  ]
}

test "a carriage return in an error's path prints as two characters" {
  var run = Tree.new().start(permitted: ["/app"], quota: 100)
  expect run.remove("/app/c\r") fails error
    and "{error}" == `remove /app/c\r: no such file or folder`
}

test "a file that has moved is reported as that, even if its two paths print alike" {
  var run = Tree.new().start(permitted: ["/"], quota: 100)
  _ = run.open("/a\nb", :create_new)
  run.rename("/a\nb", `/a\nb`)
  expect "{run.report().open_handles[0]}" == `/a\nb, which is at /a\nb`
}

table Piece   | real: Str  | printed: Str {
  newline     | "\n"       | `\n`
  line_return | "\r"       | `\r`
  backslash   | `\`        | `\`
  tab         | "\t"       | "\t"
  letter      | "n"        | "n"
  accent      | "é"        | "é"
  separator   | "\u{2028}" | "\u{2028}"
}

// Returns a report with each form of each kind of item, and this name in all of its paths.
fn report_with(name: Str) -> Report {
  (path, other) = ("/{name}", "/{name}/x")
  changes: List<Change> = [:added(path), :removed(path), :modified(path)]
  Report {
    changes,
    forbidden_changes: changes,
    escapes: [
      Escape { operation: :write, path, real_path: other },
      Escape { operation: :write, path, real_path: other, links: [path, other] },
    ],
    open_handles: [
      OpenHandle { path, real_path: path, can_write: true },
      OpenHandle { path, real_path: other, can_write: true },
      OpenHandle { path, real_path: none, can_write: true },
    ],
    unused_faults: [Fault { path }],
    power_cut: Error { operation: :write, path, reason: :power_cut },
  }
}

// Returns how a report prints, and then how each of its items does.
fn printings(report: Report) -> List<Text> {
  var texts: List<Text> = ["{report}"]
  for change in report.changes { texts.push("{change}") }
  for escape in report.escapes { texts.push("{escape}") }
  for handle in report.open_handles { texts.push("{handle}") }
  for fault in report.unused_faults { texts.push("{fault}") }
  if report.power_cut is some(error) { texts.push("{error}") }
  texts
}

test "whatever a name holds, only its line breaks print differently" (pieces: List<Piece>) {
  report = report_with(pieces.map(piece => piece.real).join(""))
  printed = pieces.map(piece => piece.printed).join("")
  expect printings(report)
    == printings(report_with("NAME")).map(text => text.replace("NAME", printed))
}
