import ./report { Report }
import ./samples { bench, bench_with_all_hardware, bench_with_early_seat, bench_with_same_names }

test "a design with no problem is approved, with its steps in the writer's order" {
  leaflet = approve(bench())?.leaflet else panic("the bench wasn't approved")
  expect leaflet.title == "Hội An garden bench" and leaflet.bag == bench().bag
  expect leaflet.steps.map(piece => piece.id) == bench().steps
}

test "a design isn't approved with any kind of problem" {
  var wrong_bag = bench(), short_screws = bench(), no_seat = bench()
  wrong_bag.bag["4x50"].spares = 0
  short_screws.bag["4x50"].length = 30
  no_seat.steps.truncate(5)
  no_seat.bag["4x50"].spares = 3
  for design in [
    bench_with_early_seat(),
    wrong_bag,
    short_screws,
    no_seat,
    bench_with_same_names(),
  ] {
    expect approve(design) is none
  }
}

test "whatever order a writer chooses, it's approved or the suggested one is" (
  swaps: List<(u8, u8)>,
) {
  var design = each(bench(), bench_with_all_hardware())
  count = design.steps.size
  for (a, b) in swaps { design.steps.swap(Int(a) % count, Int(b) % count) }
  report = Report.on(design)
  expect report.can_release == (approve(design) is not none)
  expect approve(Design { ..design, steps: report.suggested_steps else design.steps }) is not none
}
