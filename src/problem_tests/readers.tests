// The two ways in which this folder's tests read a design's problems. Use `outline`, unless the
// test is about the words.
import ../design { Design }
import ../problems { find_all }
import ../report { Report }

// Each problem's step (or 0), kind, subject and other, and then "deadlock" or "reorder" if the
// report has one.
pub fn outline(design: Design) -> List<Text> {
  report = Report.on(design)
  var lines = report.problems.map(problem => {
    "{problem.step else 0} {problem.kind.name} {problem.subject} {problem.other else "-"}"
  })

  if report.deadlock is not none { lines.push("deadlock") }
  if report.suggested_steps is not none { lines.push("reorder") }
  lines
}

pub fn messages(design: Design) -> List<Text> { find_all(design).map(problem => problem.message) }
