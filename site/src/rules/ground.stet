// All that the animal can rest on or bump into.
import ./animal { Animal }
import ./grid { Cell }

// The rock never changes, so every copy of a Ground shares it.
pub data Ground { width: Int, height: Int, rock: Frozen<List<Bool>>, boulders: List<Cell> }
  where rock.size == width * height

// Reads a map, in which # is rock and o is a boulder.
pub fn Ground.new(map: Str) -> Ground {
  rows = map.lines()
  width = rows[0].size
  if rows.any(row => row.size != width) { panic("a map's rows must all be as long") }
  rock = List.filled_by(width * rows.size, index => rows[index / width][index % width] == '#')
  Ground { width, height: rows.size, rock: Frozen.of(rock), boulders: cells_marked(map, 'o') }
}

pub fn cells_marked(map: Str, mark: u8) -> List<Cell> {
  var cells = List<Cell>()
  for y, row in map.lines() {
    for x, byte in row.bytes {
      if byte == mark { cells.push(Cell(x, y)) }
    }
  }

  cells
}

// Beyond the map, there's rock at the sides and underneath, and open sky above.
pub fn Ground.is_rock(self, cell: Cell) -> Bool {
  claim never panics

  if cell.x < 0 or cell.x >= @width or cell.y >= @height { return true }
  cell.y >= 0 and @rock[cell.y * @width + cell.x]
}

pub fn Ground.is_solid(self, cell: Cell) -> Bool { @is_rock(cell) or @boulders.has(cell) }

pub fn Ground.has_room_for(self, animal: Animal) -> Bool {
  animal.squares.all(square => not @is_solid(square.cell))
}

pub fn Ground.with_boulders(self, take boulders: List<Cell>) -> Ground {
  Ground { ..self, boulders }
}

// Only the boulders may differ.
pub spec fn Ground.has_rock_of(self, other: Ground) -> Bool {
  @width == other.width and @height == other.height and @rock == other.rock
}
