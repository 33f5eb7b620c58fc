// Hardware or tools that share a name.
import ../design { Hardware, Tool }
import ../names { Id, Name }
import ../problems { Problem, find_all }
import ../report { Report }
import ../samples { bench, bench_with_same_names }
import ./readers { messages, outline }

test "a shared name has no step, and by itself brings no suggestion" {
  expect Report.on(bench_with_same_names()) == Report {
    can_release: false,
    problems: [
      Problem {
        kind: :same_name,
        subject: "m6x70",
        other: "4x50",
        message: "The hardware m6x70 has the same name as 4x50.",
      },
      Problem {
        kind: :same_name,
        subject: "screwdriver",
        other: "hex-key",
        message: "The tool screwdriver has the same name as hex-key.",
      },
    ],
  }
}

test "names match if they differ only in case, in spaces or in how an accent is encoded" {
  cases: List<(Name, Name, Bool)> = [
    ("V\u{ed}t d\u{e0}i", " VI\u{301}T  DA\u{300}I ", true),
    ("V\u{ed}t d\u{e0}i", "V\u{ed}t dai", false),
    ("V\u{ed}t d\u{e0}i", "V\u{ed}t d\u{e1}i", false),
    ("Screw", "sCREW", true),
    ("Đinh", "đinh", true),
    ("Đinh", "Dinh", false),
    ("Große", "GROSSE", true),
    ("B\u{1ed9}", "Bo\u{302}\u{323}", true),  // Two accents may come in either order.
    ("Long screw", "\u{a0}Long\t\u{2003}screw\n", true),
    ("Long screw", "Longscrew", false),
    ("M6²", "M62", false),
  ]

  for (name, other, is_match) in cases {
    var with_hardware = bench(), with_tools = bench()
    with_hardware.bag["m6x70"].name = name
    with_hardware.bag["4x50"].name = other
    with_tools.tools["hex-key"].name = name
    with_tools.tools["screwdriver"].name = other
    for design in [with_hardware, with_tools] {
      expect find_all(design).map(problem => problem.kind)
        == if is_match { [:same_name] } else { [] }
    }
  }
}

test "a zero-width space tells two names apart, but a no-break space doesn't" {
  var design = bench()
  design.bag["m6x70"].name = "Screw"
  design.bag["4x50"].name = "Screw\u{200b}"
  expect outline(design) == []
  design.bag["4x50"].name = "Screw\u{a0}"
  expect outline(design) == ["0 same_name m6x70 4x50"]
}

test "each that shares a name is reported against the first id, though no step uses it" {
  var design = bench()
  kinds: List<(Id, Name)> = [
    ("pin-9", "Pin"),
    ("z", "Nail"),
    ("pin-10", "pin"),
    ("y", "Nail"),
    ("pin_1", "PIN"),
  ]
  for (id, name) in kinds {
    design.bag[id] = Hardware { name, length: 20, diameter: 1, count: 0 }
  }

  design.tools["allen"] = Tool { name: "4 mm hex key", length: 30, width: 140 }
  expect messages(design) == [
    "The hardware pin-9 has the same name as pin-10.",
    "The hardware pin_1 has the same name as pin-10.",
    "The hardware z has the same name as y.",
    "The tool hex-key has the same name as allen.",
  ]
}

test "parts may share a name, and a tool may share one with hardware" {
  var design = bench()
  for id in ["left-end", "right-end"] { design.parts[id].name = "End" }
  design.tools["hex-key"].name = "End"
  design.bag["m6x70"].name = "End"
  expect messages(design) == []
}
