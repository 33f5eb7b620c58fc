// What a report suggests. The tests of the problems that it lists are in problem_tests/.
import ./samples { bench, bench_with_early_seat, bench_with_same_names }

expect Report.on(bench()) == Report { can_release: true, problems: [] }

test "a step that's too soon is moved back, and the rest keep their order" {
  report = Report.on(bench_with_early_seat())
  expect not report.can_release and report.suggested_steps == bench().steps
}

test "with no steps, each fastener is suggested as soon as its parts are in place" {
  expect Report.on(Design { ..bench(), steps: [] }).suggested_steps == bench().steps
}

test "if no order works, the report has just the pieces that are in each other's way" {
  var design = bench()
  design.parts["seat"].direction = :up
  report = Report.on(design)
  expect report.suggested_steps is none
  expect report.deadlock.map(ring => ring.map(problem => problem.message))
    == ["seat can't slide up past left-end.", "left-end can't slide down past seat."]
}

test "no order is suggested for a wrong bag" {
  var design = bench()
  design.bag["4x50"].count = 9
  expect Report.on(design)
    is Report { can_release: false, suggested_steps: none, deadlock: none, .. }
}

test "a shared name doesn't keep an order from being suggested" {
  report = Report.on(Design { ..bench_with_same_names(), steps: bench_with_early_seat().steps })
  expect report.problems.map(problem => problem.kind) == [:tool_blocked, :same_name, :same_name]
  expect report.suggested_steps == bench().steps
}
