// What was found in a block. Reports, maps and views only read it, so none can change a volume.
import ./block { Block }
import ./fragments
import ./grid { Cell, Grid, place_of }
import ./materials { Material, Rule }

pub type Survey {
  pub readonly grid: Grid,
  pub readonly cells: List<Material>,
  pub readonly numbers: List<Int>,  // Each cell's fragment, or 0 if it isn't bone.
  pub readonly sizes: List<Int>,    // How many cells each fragment has, starting with number 1.
  pub readonly smallest: Int,       // A fragment with fewer cells is noise.
}
  claim @cells.size == @grid.columns * @grid.rows * @grid.slices
  claim fragments.numbers_only_bone(@cells, @numbers, @sizes.size)
  claim fragments.uses_every_number(@numbers, @sizes.size)
  claim fragments.is_unbroken(@grid, @cells, @numbers)
  claim fragments.is_joined(@grid, @cells, @numbers)
  claim every i in 0..@sizes.size { @sizes[i] == @numbers.count(number => number == i + 1) }
  claim @sizes.sum() == @cells.count(material => material is :bone)

pub fn Survey.new(block: Block, rule: Rule, smallest: Int) -> Survey {
  claim result.grid == block.grid and result.smallest == smallest
  claim result.cells == block.readings.map(reading => rule.material_of(reading))

  cells = rule.materials_of(block.readings)
  numbering = fragments.find(block.grid, cells)
  sizes = fragments.cell_counts(numbering)
  Survey { grid: block.grid, cells, numbers: take numbering.numbers, sizes, smallest }
}

pub fn Survey.is_kept(self, number: Int) -> Bool { number != 0 and @sizes[number - 1] >= @smallest }

// Whether a cell is in a kept fragment.
pub spec fn Survey.is_fossil(self, cell: Cell) -> Bool {
  index = place_of(@grid, cell.x, cell.y, cell.z)
  @grid.has(cell)
    and @cells.get(index) is some(:bone)
    and @numbers.get(index) is some(number)
    and @sizes.get(number - 1) is some(size)
    and size >= @smallest
}

pub fn Survey.has_more_bone_than_stone(self) -> Bool {
  @cells.count(material => material is :bone) > @cells.count(material => material is :stone)
}

// Which of the kept fragments are meant.
pub type Choice = all | only(number: Int)

pub fn Survey.is_chosen(self, choice: Choice, number: Int) -> Bool {
  @is_kept(number) and (choice is not :only(chosen) or number == chosen)
}

// Whether a cell is in one of the chosen fragments.
pub spec fn Survey.is_in(self, choice: Choice, cell: Cell) -> Bool {
  @is_fossil(cell)
    and if choice is :only(number) {
      @numbers.get(place_of(@grid, cell.x, cell.y, cell.z)) == some(number)
    }
}

pub data Count { fragments: Int, cells: Int }
pub data Totals { kept: Count, noise: Count }

pub fn Survey.totals(self) -> Totals {
  claim result.kept.cells + result.noise.cells == @cells.count(material => material is :bone)
  claim result.kept.fragments + result.noise.fragments == @sizes.size
  claim result.noise.fragments == @sizes.count(size => size < @smallest)
  claim result.noise.cells == @sizes.filter(size => size < @smallest).sum()

  kept = @sizes.filter(size => size >= @smallest)
  noise = @sizes.filter(size => size < @smallest)
  Totals {
    kept: Count { fragments: kept.size, cells: kept.sum() },
    noise: Count { fragments: noise.size, cells: noise.sum() },
  }
}

// `first` and `last` are opposite corners of the smallest box that holds it.
pub data Fragment { number: Int, size: Int, first: Cell, last: Cell }

pub fn Survey.kept_fragments(self) -> List<Fragment> {
  var found = Map<Int, Fragment>()
  for index, number in @numbers {
    if not @is_kept(number) { continue }
    cell = @grid.cell_at(index)
    edit fragment = found.get_or_insert(number, Fragment {
      number,
      size: @sizes[number - 1],
      first: cell,
      last: cell,
    })

    fragment.first = fragment.first.min(cell)
    fragment.last = fragment.last.max(cell)
  }

  found.values().sorted_by(fragment => fragment.number)
}
