// Whole reports with `--group`.
import ./printed { table_of }
import ./report { Report, report_on }

test "parts of the same size share a row, but only when that's asked for" {
  plan = """
    assembly case() \{
      part side: 2 of 30in by 12in by 3/4in
    }
    use left: case()
    part top: 24in by 12in by 3/4in
    part end: 4 of 30in by 12in by 3/4in
    """
  expect report_on(plan, group_parts: true) == Report {
    is_finished: true,
    text: """
      Cut list
        Qty  Part                      Length  Width  Thickness
          6  2 of left.side, 4 of end  30in    12in   3/4in
          1  top                       24in    12in   3/4in

      """,
  }

  expect report_on(plan) == Report {
    is_finished: true,
    text: """
      Cut list
        Qty  Part       Length  Width  Thickness
          2  left.side  30in    12in   3/4in
          1  top        24in    12in   3/4in
          4  end        30in    12in   3/4in

      """,
  }
}

test "sizes match in any unit, but are never swapped" {
  plan = """
    part a: 12in by 6in by 1/2in
    part turned: 6in by 12in by 1/2in
    part thick: 12in by 6in by 3/4in
    part b: 304.8mm by 1/2ft by 12.7mm
    part longer: 12 1/16in by 6in by 1/2in
    part c: 10 of 1ft by 6" by 1/2in
    """
  expect report_on(plan, group_parts: true) == Report {
    is_finished: true,
    text: """
      Cut list
        Qty  Part                     Length     Width  Thickness
         12  1 of a, 1 of b, 10 of c  12in       6in    1/2in
          1  turned                   6in        12in   1/2in
          1  thick                    12in       6in    3/4in
          1  longer                   12 1/16in  6in    1/2in

      """,
  }
}

test "parts share a row only if they come from the same sheet, or from none" {
  plan = """
    sheet birch: 2440mm by 1220mm by 18mm, kerf 3mm
    sheet mdf: 2440mm by 1220mm by 18mm, kerf 3mm
    part side: 2 of 700mm by 400mm from birch
    part door: 700mm by 400mm from mdf
    part slab: 700mm by 400mm by birch.thickness
    part divider: 700mm by 400mm from birch
    part lid: 700mm by 400mm by 18mm
    """
  expect report_on(plan, group_parts: true) == Report {
    is_finished: true,
    text: """
      Cut list
        Qty  Part                     Length  Width  Thickness
          3  2 of side, 1 of divider  700mm   400mm  18mm
          1  door                     700mm   400mm  18mm
          2  1 of slab, 1 of lid      700mm   400mm  18mm

      Buy 1 sheet of birch
        Sheet  Rip    Crosscut
            1  400mm  1 of divider, 2 of side

      Buy 1 sheet of mdf
        Sheet  Rip    Crosscut
            1  400mm  1 of door

      Lengths
        birch.length     2440mm
        birch.width      1220mm
        birch.thickness  18mm
        birch.kerf       3mm
        mdf.length       2440mm
        mdf.width        1220mm
        mdf.thickness    18mm
        mdf.kerf         3mm

      """,
  }
}

test "each part has its full count, from all the uses of its assembly" {
  plan = """
    let ply = 18mm
    assembly drawer(opening) \{
      part side: 2 of 20in by 5in by ply
      part front: opening - 1/8in by 6in by ply
    }
    use top: 2 of drawer(18in)
    use low: drawer(18in)
    use wide: drawer(24in)
    """
  expect report_on(plan, group_parts: true) == Report {
    is_finished: true,
    text: """
      Cut list
        Qty  Part                                          Length    Width  Thickness
          8  4 of top.side, 2 of low.side, 2 of wide.side  20in      5in    11/16in [1]
          3  2 of top.front, 1 of low.front                17 7/8in  6in    11/16in [1]
          1  wide.front                                    23 7/8in  6in    11/16in [1]

      Lengths
        ply  11/16in [1]

      Rounded to the nearest 1/16in
        [1]  11/16in  from exactly 18mm  down by about 0.021in

      """,
  }
}

test "the steps and the parts that aren't on the cut list aren't grouped" {
  plan = """
    let depth
    part a: 2 of 500mm by 100mm by 18mm
    part b: 500mm by depth by 18mm
    part c: 500mm by depth by 18mm
    part d: a.length by a.width by a.thickness
    part e: 500mm by a.width - 100mm by 18mm
    """
  expect report_on(plan, show_steps: true, group_parts: true) == Report {
    is_finished: false,
    text: """
      Steps
        line 2: part a: 2 of 500mm by 100mm by 18mm
          so a can be cut
        line 3: part b: 500mm by depth by 18mm
        line 4: part c: 500mm by depth by 18mm
        line 5: part d: a.length by a.width by a.thickness
          so d can be cut
        line 6: part e: 500mm by a.width - 100mm by 18mm

      Cut list
        Qty  Part            Length  Width  Thickness
          3  2 of a, 1 of d  500mm   100mm  18mm

      Not on the cut list
        b  waiting  width is still free
        c  waiting  width is still free
        e  refused  width comes to 0mm

      Still free, for want of 1 equation
        depth    could be anything
        b.width  = depth
        c.width  = depth

      """,
  }
}

test "there may be nothing to group" {
  plan = """
    let w
    part a: w by 100mm by 18mm
    part b: w by 100mm by 18mm
    """
  expect report_on(plan, show_steps: true, group_parts: true) == Report {
    is_finished: false,
    text: """
      Steps
        line 2: part a: w by 100mm by 18mm
        line 3: part b: w by 100mm by 18mm

      Cut list
        nothing to cut yet

      Not on the cut list
        a  waiting  length is still free
        b  waiting  length is still free

      Still free, for want of 1 equation
        w         could be anything
        a.length  = w
        b.length  = w

      """,
  }
}

test "parts that differ but read the same share a row, which tells of every rounding" {
  plan = """
    part a: 12in by 11/16in by 6in
    part apart: 12 1/32in by 17.5mm by 6in
    part b: 2 of 305mm by 18mm by 6in
    part c: 12in by 17.5mm by 6in
    part d: 12in by 18mm by 6in
    """
  expect report_on(plan, group_parts: true).text == """
    Cut list
      Qty  Part                            Length         Width            Thickness
        5  1 of a, 2 of b, 1 of c, 1 of d  12in [1]       11/16in [2] [3]  6in
        1  apart                           12 1/16in [4]  11/16in [3]      6in

    Rounded to the nearest 1/16in
      [1]  12in       from exactly 305mm      down by about 0.0079in
      [2]  11/16in    from exactly 18mm       down by about 0.021in
      [3]  11/16in    from exactly 17.5mm     down by about 0.0015in
      [4]  12 1/16in  from exactly 12 1/32in  up by about 0.031in

    """
}

test "a shared size has a footnote for each part that's rounded to it, up or down" {
  plan = """
    part a: 12in by 6in by 3/4in
    part b: 2 of 305mm by 6in by 3/4in
    part c: 304.5mm by 6in by 3/4in
    """
  expect report_on(plan, group_parts: true) == Report {
    is_finished: true,
    text: """
      Cut list
        Qty  Part                    Length        Width  Thickness
          4  1 of a, 2 of b, 1 of c  12in [1] [2]  6in    3/4in

      Rounded to the nearest 1/16in
        [1]  12in  from exactly 305mm    down by about 0.0079in
        [2]  12in  from exactly 304.5mm  up by about 0.012in

      """,
  }
}

test "thin plywood doesn't share a row with stock that's true to its label" {
  plan = """
    let ply = 23/32in
    part side: 2 of 30in by 12in by ply
    part top: 30in by 12in by 3/4in
    part end: 30in by 12.01in by ply
    part lid: 30in by 12in by 19.05mm
    """
  expect report_on(plan, group_parts: true) == Report {
    is_finished: true,
    text: """
      Cut list
        Qty  Part                 Length  Width     Thickness
          3  2 of side, 1 of end  30in    12in [1]  3/4in [2]
          2  1 of top, 1 of lid   30in    12in      3/4in

      Lengths
        ply  3/4in [2]

      Rounded to the nearest 1/16in
        [1]  12in   from exactly 12 1/100in  down by about 0.010in
        [2]  3/4in  from exactly 23/32in     up by about 0.031in

      """,
  }
}

fn grouped_rows(plan: Str) -> List<List<Text>> {
  copy table_of(report_on(plan, group_parts: true).text, "Cut list")[1..]
}

test "veneers that are too thin for the tape match only at the same exact size" {
  plan = "part a: 1m by 1m by 0.3mm\npart b: 1m by 1m by 0.4mm\npart c: 1m by 1m by 0.03cm"
  expect grouped_rows(plan) == [
    ["2", "1 of a, 1 of c", "1000mm", "1000mm", "0.3mm"],
    ["1", "b", "1000mm", "1000mm", "0.4mm"],
  ]
}

test "a total can be of any size" {
  count = "9".repeat(30)
  expect grouped_rows("part a: {count} of 1mm by 1mm by 1mm\npart b: 1mm by 1mm by 1mm")
    == [["1{"0".repeat(30)}", "{count} of a, 1 of b", "1mm", "1mm", "1mm"]]
}
