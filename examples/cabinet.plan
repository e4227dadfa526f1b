# A cabinet with open shelves above two drawers.
tape 1/16in

let ply = 18mm  # It was sold as 3/4in.
let width = 30in, height = 48in, depth = 14in
let inside = width - 2 * ply

part side: 2 of height by depth by ply
part cap: 2 of inside by depth by ply
part back: height by width by 1/4in

# The shelves have equal gaps. The lowest one is the top of the drawers' bay.
number shelves = 3
let gap, bay
part shelf: shelves of inside by depth - 1/2in by ply
shelves * (gap + ply) + bay + 2 * ply = height
bay = 1 1/4 * gap

use drawers: 2 of drawer(inside, bay / 2)

assembly drawer(opening_width, opening_height) {
  let runner = 1/2in, stock = 12mm
  let box_width, box_height
  box_width + 2 * runner = opening_width
  box_height = opening_height - 1in

  part side: 2 of depth - 2in by box_height by stock
  part end: 2 of box_width - 2 * stock by box_height by stock
  part bottom: box_width by side.length by 1/4in
}
