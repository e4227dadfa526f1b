// Whole reports on plans that have sheets.
import ./report { Report, report_on }

test "the report says how many sheets to buy, and how to cut them" {
  plan = """
    sheet birch: 96in by 48in by 3/4in, kerf 1/8in
    part shelf: 5 of 22in by 12in from birch
    part top: 30in by 20in from birch
    part side: 2 of 30in by 24in from birch
    part cleat: 2 of 20in by 2in by birch.thickness
    """
  expect report_on(plan) == Report {
    is_finished: true,
    text: """
      Cut list
        Qty  Part   Length  Width  Thickness
          5  shelf  22in    12in   3/4in
          1  top    30in    20in   3/4in
          2  side   30in    24in   3/4in
          2  cleat  20in    2in    3/4in

      Buy 2 sheets of birch
        Sheet  Rip   Crosscut
            1  24in  2 of side, 1 of top (rip to 20in)
            1  12in  4 of shelf
            2  12in  1 of shelf

      Lengths
        birch.length     96in
        birch.width      48in
        birch.thickness  3/4in
        birch.kerf       1/8in

      """,
  }
}

test "each kind of sheet that has pieces gets a section, and a later piece fills an earlier strip" {
  plan = """
    sheet mdf: 2403mm by 1203mm by 18mm, kerf 3mm
    sheet spare: 2440mm by 1220mm by 6mm, kerf 3mm
    part right: 1200mm by 600mm from mdf
    part left: 3 of 1200mm by 600mm from mdf
    sheet oak: 1000mm by 500mm by 18mm, kerf 0
    part rail: 1000mm by 200mm from oak
    part stop: 100mm by 50mm from oak
    part door: 2 of 900mm by 300mm from oak
    """
  expect report_on(plan) == Report {
    is_finished: true,
    text: """
      Cut list
        Qty  Part   Length  Width  Thickness
          1  right  1200mm  600mm  18mm
          3  left   1200mm  600mm  18mm
          1  rail   1000mm  200mm  18mm
          1  stop   100mm   50mm   18mm
          2  door   900mm   300mm  18mm

      Buy 1 sheet of mdf
        Sheet  Rip    Crosscut
            1  600mm  2 of left
            1  600mm  1 of left, 1 of right

      Buy 2 sheets of oak
        Sheet  Rip    Crosscut
            1  300mm  1 of door, 1 of stop (rip to 50mm)
            1  200mm  1 of rail
            2  300mm  1 of door

      Lengths
        mdf.length       2403mm
        mdf.width        1203mm
        mdf.thickness    18mm
        mdf.kerf         3mm
        spare.length     2440mm
        spare.width      1220mm
        spare.thickness  6mm
        spare.kerf       3mm
        oak.length       1000mm
        oak.width        500mm
        oak.thickness    18mm
        oak.kerf         0mm

      """,
  }
}

test "parts in assemblies are laid out, and the sheets come in the order declared" {
  plan = """
    use low: 2 of box(600mm)
    use high: box(900mm)
    assembly box(width) \{
      part side: 2 of 720mm by 560mm from birch
      part floor: width - 2 * birch.thickness by 560mm from birch
      part back: 720mm by width from thin
    }
    sheet thin: 2440mm by 1220mm by 6mm, kerf birch.kerf
    sheet birch: 2440mm by 1220mm by ?, kerf 3mm
    birch.thickness = 17.6mm
    """
  expect report_on(plan) == Report {
    is_finished: true,
    text: """
      Cut list
        Qty  Part        Length     Width  Thickness
          4  low.side    720mm      560mm  18mm [1]
          2  low.floor   565mm [2]  560mm  18mm [1]
          2  low.back    720mm      600mm  6mm
          2  high.side   720mm      560mm  18mm [1]
          1  high.floor  865mm [3]  560mm  18mm [1]
          1  high.back   720mm      900mm  6mm

      Buy 1 sheet of thin
        Sheet  Rip    Crosscut
            1  900mm  1 of high.back, 2 of low.back (rip to 600mm)

      Buy 2 sheets of birch
        Sheet  Rip    Crosscut
            1  560mm  1 of high.floor, 2 of high.side
            1  560mm  3 of low.side
            2  560mm  1 of low.side, 2 of low.floor

      Lengths
        thin.length      2440mm
        thin.width       1220mm
        thin.thickness   6mm
        thin.kerf        3mm
        birch.length     2440mm
        birch.width      1220mm
        birch.thickness  18mm [1]
        birch.kerf       3mm

      Rounded to the nearest 1mm
        [1]  18mm   from exactly 17.6mm   up by about 0.40mm
        [2]  565mm  from exactly 564.8mm  up by about 0.20mm
        [3]  865mm  from exactly 864.8mm  up by about 0.20mm

      """,
  }
}

test "a piece has room for its reading on the tape, up to the sheet's own size" {
  plan = """
    tape 1mm
    sheet a: 1002.5mm by 600.6mm by 18mm, kerf 3mm
    sheet b: 1002.5mm by 600mm by 18mm, kerf 3mm
    part up: 2 of 499.6mm by a.width from a
    part down: 2 of 499.4mm by 298.4mm from b
    part over: 2 of 900mm by 100.4mm from b
    part slat: 900mm by 92mm from b
    """
  expect report_on(plan) == Report {
    is_finished: true,
    text: """
      Cut list
        Qty  Part  Length     Width      Thickness
          2  up    500mm [1]  601mm [2]  18mm
          2  down  499mm [3]  298mm [4]  18mm
          2  over  900mm      100mm [5]  18mm
          1  slat  900mm      92mm       18mm

      Buy 2 sheets of a
        Sheet  Rip        Crosscut
            1  601mm [2]  1 of up
            2  601mm [2]  1 of up

      Buy 2 sheets of b
        Sheet  Rip        Crosscut
            1  298mm [4]  2 of down
            1  100mm [5]  1 of over
            1  100mm [5]  1 of over
            2  92mm       1 of slat

      Lengths
        a.length     1003mm [6]
        a.width      601mm [2]
        a.thickness  18mm
        a.kerf       3mm
        b.length     1003mm [6]
        b.width      600mm
        b.thickness  18mm
        b.kerf       3mm

      Rounded to the nearest 1mm
        [1]  500mm   from exactly 499.6mm   up by about 0.40mm
        [2]  601mm   from exactly 600.6mm   up by about 0.40mm
        [3]  499mm   from exactly 499.4mm   down by about 0.40mm
        [4]  298mm   from exactly 298.4mm   down by about 0.40mm
        [5]  100mm   from exactly 100.4mm   down by about 0.40mm
        [6]  1003mm  from exactly 1002.5mm  up by about 0.50mm

      """,
  }
}

test "a piece that reads narrower than its strip says what to rip it to" {
  plan = """
    sheet birch: 96in by 48in by 3/4in, kerf 1/8in
    part side: 30in by 12in from birch
    part end: 10in by 11.99in from birch
    part shelf: 30in by 11 1/2in from birch
    part rail: 3 of 10in by 100mm from birch
    """
  expect report_on(plan) == Report {
    is_finished: true,
    text: """
      Cut list
        Qty  Part   Length  Width          Thickness
          1  side   30in    12in           3/4in
          1  end    10in    12in [1]       3/4in
          1  shelf  30in    11 1/2in       3/4in
          3  rail   10in    3 15/16in [2]  3/4in

      Buy 1 sheet of birch
        Sheet  Rip            Crosscut
            1  12in           1 of side, 1 of end, 1 of shelf (rip to 11 1/2in), 2 of rail (rip to 3 15/16in [2])
            1  3 15/16in [2]  1 of rail

      Lengths
        birch.length     96in
        birch.width      48in
        birch.thickness  3/4in
        birch.kerf       1/8in

      Rounded to the nearest 1/16in
        [1]  12in       from exactly 11 99/100in  up by about 0.010in
        [2]  3 15/16in  from exactly 100mm        up by about 0.00049in

      """,
  }
}

test "a part that isn't laid out is listed, and its sheet is bought so far" {
  plan = """
    sheet birch: 96in by 48in by 3/4in, kerf 1/8in
    let depth
    part back: 30in by 60in from birch
    part shelf: 30in by depth from birch
    part filler: 30in by 2in - 3in from birch
    part side: 2 of 72in by 12in from birch
    """
  expect report_on(plan) == Report {
    is_finished: false,
    text: """
      Cut list
        Qty  Part  Length  Width  Thickness
          1  back  30in    60in   3/4in
          2  side  72in    12in   3/4in

      Buy 1 sheet of birch so far
        Sheet  Rip   Crosscut
            1  12in  1 of side
            1  12in  1 of side

      Not on a sheet
        back    too large for birch
        shelf   not on the cut list
        filler  not on the cut list

      Lengths
        birch.length     96in
        birch.width      48in
        birch.thickness  3/4in
        birch.kerf       1/8in

      Not on the cut list
        shelf   waiting  width is still free
        filler  refused  width comes to -1in

      Still free, for want of 1 equation
        depth        could be anything
        shelf.width  = depth

      """,
  }
}

test "nothing is laid out on a sheet whose lengths are free or in dispute" {
  plan = """
    sheet birch: 2440mm by 1220mm by 18mm, kerf ?
    sheet oak: 2440mm by 1220mm by 19mm, kerf 3mm
    oak.width = 1250mm
    part side: 2 of 720mm by 560mm from birch
    part door: 715mm by 1300mm from oak
    """
  expect report_on(plan) == Report {
    is_finished: false,
    text: """
      Cut list
        Qty  Part  Length  Width   Thickness
          2  side  720mm   560mm   18mm
          1  door  715mm   1300mm  19mm

      Not on a sheet
        side  check birch.kerf
        door  check oak.width

      Lengths
        birch.length     2440mm
        birch.width      1220mm
        birch.thickness  18mm
        oak.length       2440mm
        oak.width        in dispute
        oak.thickness    19mm
        oak.kerf         3mm

      Still free, for want of 1 equation
        birch.kerf  could be anything

      Conflicts
        line 3: oak.width = 1250mm
          is off by 30mm, given
            line 2, for oak.width: sheet oak: 2440mm by 1220mm by 19mm, kerf 3mm

      """,
  }
}

test "a bad kerf and a conflict in an assembly each keep a part off its sheet" {
  plan = """
    sheet oak: 2m by 1m by 18mm, kerf -3mm
    assembly box(opening) \{
      part front: opening by 100mm from oak
    }
    use top: box(500mm)
    use low: box(600mm)
    top.front.width = 90mm
    """
  expect report_on(plan) == Report {
    is_finished: false,
    text: """
      Cut list
        Qty  Part       Length  Width  Thickness
          1  low.front  600mm   100mm  18mm

      Not on a sheet
        top.front  not on the cut list
        low.front  check oak.kerf

      Lengths
        oak.length     2000mm
        oak.width      1000mm
        oak.thickness  18mm
        oak.kerf       -3mm

      Below zero
        oak.kerf  comes to -3mm

      Not on the cut list
        top.front  waiting  width is in dispute

      Conflicts
        line 7: top.front.width = 90mm
          is off by 10mm, given
            line 3, in top, for front.width: part front: opening by 100mm from oak

      """,
  }
}

test "`sheet`, `kerf` and `from` still work as names" {
  plan = """
    let sheet = 18mm, kerf = 3mm, from = 400mm
    sheet from_stock: 2440mm by 1220mm by sheet, kerf kerf
    part shelf: 2 of from + kerf by from from from_stock
    """
  expect report_on(plan) == Report {
    is_finished: true,
    text: """
      Cut list
        Qty  Part   Length  Width  Thickness
          2  shelf  403mm   400mm  18mm

      Buy 1 sheet of from_stock
        Sheet  Rip    Crosscut
            1  400mm  2 of shelf

      Lengths
        sheet                 18mm
        kerf                  3mm
        from                  400mm
        from_stock.length     2440mm
        from_stock.width      1220mm
        from_stock.thickness  18mm
        from_stock.kerf       3mm

      """,
  }
}
