// Arguments that rest on themselves, or on each other. Drawn ones are in drawn_rings.tests.
import ./plans { complaint, differences, rows_of }
import ./report { Report, report_on }

const box = """
  assembly box(opening) \{
    part shelf: opening by 300mm by 18mm
  }
  """

// --- Rings that are solved ---

test "two bays that rest on each other are solved" {
  plan = "use l: box(900mm - r.opening)\nuse r: box(l.opening)\n{box}"
  expect report_on(plan) == Report {
    is_finished: true,
    text: """
      Cut list
        Qty  Part     Length  Width  Thickness
          1  l.shelf  450mm   300mm  18mm
          1  r.shelf  450mm   300mm  18mm

      """,
  }
}

test "an argument that's beside a ring may still be a number" {
  plan = """
    let ply = 18mm
    use l: bay(1236mm - 2 * ply - r.opening, 3)
    use r: bay(2 * l.opening, l.shelves - 1)
    assembly bay(opening, shelves) \{
      part shelf: shelves of opening by 300mm by ply
    }
    """
  expect report_on(plan) == Report {
    is_finished: true,
    text: """
      Cut list
        Qty  Part     Length  Width  Thickness
          3  l.shelf  400mm   300mm  18mm
          2  r.shelf  800mm   300mm  18mm

      Lengths
        ply  18mm

      """,
  }
}

test "a ring of arguments may be in a conflict, which names their lines" {
  plan = "use l: box(r.opening + 1mm)\nuse r: box(l.opening)\nl.opening = 400mm\n{box}"
  expect report_on(plan) == Report {
    is_finished: false,
    text: """
      Cut list
        Qty  Part     Length  Width  Thickness
          1  l.shelf  400mm   300mm  18mm

      Not on the cut list
        r.shelf  waiting  length is in dispute

      Conflicts
        line 2: use r: box(l.opening)
          is off by 1mm, given
            line 1: use l: box(r.opening + 1mm)

      """,
  }
}

test "an argument that rests on itself may be left free" {
  expect report_on("let span\nuse l: box(span - l.opening)\n{box}") == Report {
    is_finished: false,
    text: """
      Cut list
        nothing to cut yet

      Not on the cut list
        l.shelf  waiting  length is still free

      Still free, for want of 1 equation
        span            could be anything
        l.shelf.length  = span / 2
        l.opening       = span / 2

      """,
  }
}

test "moving an equation doesn't change which of a ring's arguments is called free" {
  var lines: List<Text> = ["use l: slot(r.opening)", "use r: slot(l.opening)"]
  lines.insert(each(0..=2), each("r.opening = l.opening", "l.opening = r.opening"))
  expect rows_of("{lines.join("\n")}\nassembly slot(opening) \{\n}", "Still free")
    == ["l.opening could be anything", "r.opening = l.opening"]
}

test "a ring of arguments isn't held to the limit on a chain of definitions, in either direction" {
  step = each(1, 5999)
  ring = List.filled_by(6000, n => "use u{n}: a(u{(n + step) % 6000}.b)").join("\n")
  expect differences("{ring}\nassembly a(b) \{\n}").size == 6000
}

// --- Mistakes ---

test "a number can't rest on itself by way of an argument" {
  expect complaint("""
    number n = a.count
    use a: stack(n)
    assembly stack(count) \{
      part shelf: count of 400mm by 300mm by 18mm
    }
    """)
    == "1: `n` is defined in terms of itself"
}

test "a number in a ring is blamed, whichever line comes first" {
  var lines: List<Text> = ["use a: stack(b.count)", "use b: stack(a.count / n)"]
  lines.insert(each(0..=2), "part lid: a.count of ? by ? by ?")
  at = each(0..=3)
  lines.insert(at, "number n = 1 / a.count")
  expect complaint("{lines.join("\n")}\nassembly stack(count) \{\n}")
    == "{at + 1}: `n` is defined in terms of itself"
}

test "a ring doesn't get ahead of an earlier mistake" {
  expect complaint("let a = b\nnumber n = x.b\nuse x: y(n)\nassembly y(b) \{\n}")
    == "1: `b` isn't declared"
  expect complaint("use x: y(x.b)\nlet a = b\nnumber n = n\nassembly y(b) \{\n}")
    == "2: `b` isn't declared"
}

test "an argument in a ring is a length, and its equation is checked like any other" {
  (argument, message) = each(
    ("6 - x.b", "6 has no unit, so it can't be added to or taken from a length"),
    ("x.b * x.b", "can't multiply a length by a length"),
    ("1mm / x.b", "can't divide by a length"),
    ("x.b + c", "`c` isn't declared"),
  )
  expect complaint("assembly a(b) \{\n}\nuse x: a({argument})") == "3: {message}"
  expect complaint("assembly a(b) \{\npart p: b of ? by ? by ?\n}\nuse x: a(x.b)")
    == "2: a count has to be a whole number, and at least 1 (in `x`)"
}
