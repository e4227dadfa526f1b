// Assemblies and their uses. Those whose arguments rest on each other are in rings.tests.
import ./parser { parse }
import ./plans { complaint, drawer, rows_of }
import ./report { Report, report_on }

// --- What a use comes to ---

test "each use of an assembly has its own unknowns, and is solved in either direction" {
  plan = """
    {drawer}
    let width = 1m, niche
    use wide: drawer(width)
    use narrow: drawer(niche)
    narrow.front.length = 200mm
    """
  expect rows_of(plan, "Lengths")
    == ["runner 13mm", "width 1000mm", "niche 226mm", "wide.width 974mm", "narrow.width 200mm"]
}

test "counts multiply through nested assemblies, and an argument may be a number" {
  plan = """
    use pair: 2 of chest(3)
    assembly chest(drawers) \{
      let opening = 900mm / drawers
      use small: drawers of drawer(opening)
    }
    {drawer}
    """
  expect rows_of(plan, "Cut list")[1..] == ["6 pair.small.front 274mm 100mm 12mm"]
}

test "a count is exact at any size" {
  plan = "assembly a \{\npart peg: 10000000000 of 1mm by 2mm by 3mm\n}\nuse b: 10000000000 of a"
  expect rows_of(plan, "Cut list")[1..] == ["100000000000000000000 b.peg 1mm 2mm 3mm"]
}

test "a length that's passed to an assembly is listed only while it's free" {
  plan = "assembly box(opening) \{\n}\nlet niche\nuse a: box(niche - 5mm)\nuse b: box(9mm)"
  expect rows_of(plan, "Still free") == ["niche could be anything", "a.opening = niche - 5mm"]
  expect rows_of(plan, "Lengths").is_empty()
}

test "an assembly passes over its user's names, and one that isn't used isn't looked into" {
  plan = """
    let ply = 18mm
    assembly drawer \{
      part side: 2 of 400mm by 100mm by ply
    }
    assembly chest \{
      let ply = 12mm
      part back: 700mm by 500mm by ply
      use d: 3 of drawer
    }
    assembly spare \{
      part lid: 1m by 1m by unheard_of
    }
    use c: 2 of chest
    """
  expect report_on(plan) == Report {
    is_finished: true,
    text: """
      Cut list
        Qty  Part      Length  Width  Thickness
          2  c.back    700mm   500mm  12mm
         12  c.d.side  400mm   100mm  18mm

      Lengths
        ply    18mm
        c.ply  12mm

      """,
  }
}

// --- Mistakes ---

test "an assembly has to be closed, defined once, and used properly" {
  expect complaint("assembly a \{\nlet b") == "1: `a` has no closing `}`"
  expect complaint("assembly a \{\nassembly b \{") == "2: `a` needs its closing `}` before this"
  expect complaint("assembly a \{\n}\nassembly a \{\n}") == "3: `a` is also defined on line 1"
  expect complaint("assembly a(b, b) \{\n}") == "1: two parameters have the same name"
  expect complaint("use x: a") == "1: there's no assembly called `a`"
  expect complaint("assembly a(b) \{\n}\nuse x: a()") == "3: `a` takes 1 argument, not 0"
  expect complaint("assembly a(b) \{\n}\nuse x: a(1, 2)") == "3: `a` takes 1 argument, not 2"
  expect complaint("assembly a(b) \{\n}\nuse x: a(c)") == "3: `c` isn't declared"
  expect complaint("assembly a(b) \{\n}\nuse x: a(x.b)") == "none"
  expect complaint("assembly a \{\nuse y: a\n}\nuse x: a") == "2: `a` can't contain itself (in `x`)"
  expect complaint("assembly a(b) \{\nlet b\n}\nuse x: a(1in)")
    == "2: `b` is also declared on line 4 (in `x`)"
}

test "an assembly can't see the names of one that uses it" {
  expect complaint("""
    assembly inner \{
      gap = 1mm
    }
    assembly outer \{
      let gap
      use a: inner
    }
    use b: outer
    """)
    == "2: `gap` isn't declared (in `b.a`)"
}

test "a name that's missing from an assembly's own use or part isn't looked for at the top" {
  missing = each("inner.gap", "panel.width")
  plan = """
    assembly empty \{
    }
    assembly full \{
      let gap
    }
    assembly outer \{
      use inner: empty
      let panel
      {missing} = 1mm
    }
    use inner: full
    part panel: ? by ? by ?
    use box: outer
    """
  expect complaint(plan) == "9: `{missing}` isn't declared (in `box`)"
}

test "an assembly can't contain itself, whatever else it uses first" {
  expect complaint("""
    assembly leaf \{
    }
    assembly tree \{
      use first: leaf
      use second: tree
    }
    use top: tree
    """)
    == "5: `tree` can't contain itself (in `top`)"
  expect complaint("""
    assembly leaf \{
    }
    assembly hen \{
      use a: egg
    }
    assembly egg \{
      use b: leaf
      use c: hen
    }
    use top: hen
    """)
    == "8: `hen` can't contain itself (in `top.a`)"
}

// --- Limits ---

// Each assembly uses the one before it, once for each name.
fn tower(levels: Int, names: [Text]) -> Plan {
  var text = "use top: a{levels}\nassembly a0 \{\nlet x\n}\n"
  for level in 1..=levels {
    uses = names.map(name => "use {name}: a{level - 1}\n").join("")
    text.add("assembly a{level} \{\n{uses}}\n")
  }

  parse(text)
}

test "assemblies may come to the limit on statements, and no more" {
  // There are 2 + 4 + 8 uses, and 8 unknowns. The first line isn't a copy.
  expect expanded(tower(3, ["l", "r"]), 22).size == 23
  expect expanded(tower(3, ["l", "r"]), 21) fails Mistake { line: 7, .. }
  expect expanded(tower(30, ["l", "r"]), 1000) fails Mistake {
    message: "the uses of assemblies come to more than 1,000 statements",
    ..,
  }
}

test "each argument counts toward the limit" {
  plan = parse("assembly a(b, c) \{\n}\nuse x: a(1, 2)")
  expect expanded(plan, 2).size == 3
  expect expanded(plan, 1) fails Mistake { line: 3, .. }
}

test "assemblies may be nested 1,000 deep, and no more" {
  expect expanded(tower(999, ["u"])).size == 1001
  expect expanded(tower(1000, ["u"])) fails Mistake {
    line: 6,
    message: "this is nested too deeply",
  }
}
