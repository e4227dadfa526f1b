# A bookcase with four shelves, and equal gaps between them.
let ply = 18mm, width = 800mm, height = 900mm, depth = 300mm
let gap

part side: 2 of height by depth by ply
part shelf: 4 of width - 2 * ply by depth by ply
3 * gap + 4 * ply = height
