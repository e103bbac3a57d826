// Puts each figure's numbers where they can be read. They keep off the marks, which are the thick
// edges and the arrows together.
import markup
import ./blocks { Block }
import ./figures { Outline }
import ./paper { Area }
import ./stacking { Stack }

// Sizes of the font.
const largest_size = 3.5
const readable_size = 2.0
const unreadable_size = 1.2

// Some numbers, and where they go. Only in a heap may that not be clear of the others.
pub type Label { site: Site, area: Area, is_clear: Bool = true }

// The figures take their turns from the top of the stack down, so the smallest choose first.
pub fn of(stack: Stack, arrows: [Area], frame: Area) -> List<Label> {
  marks = arrows + stack.figures.flat_map(figure => figure.thick_edges())
  var page = Page {
    stack,
    arrows,
    marks,
    frame,
    is_numbered: List.filled(stack.figures.size, false),
  }

  var labels = List<Label>()
  for at in reverse 0..stack.figures.size {
    if page.is_numbered[at] { continue }
    label = page.label_for(at)
    for member in label.site.members { page.is_numbered[member] = true }
    if label.is_clear { page.taken.push(label.area) }
    labels.push(label)
  }

  labels
}

pub fn svg(labels: [Label]) -> Html {
  lines = labels.map(label => label.site.block.svg(label.site.numbers, label.area))
  "<g id=\"numbers\" font-family=\"Verdana, 'DejaVu Sans', sans-serif\">\n{lines}</g>\n"
}

// What's been drawn so far. `taken` has the areas of the labels that are clear.
data Page {
  stack: read Stack,
  arrows: [Area],
  marks: [Area],
  frame: Area,
  is_numbered: List<Bool>,  // for each figure
  taken: List<Area> = [],
}

// These are the steps, in order, until one finds a place:
// 1. `beside`: the numbers go next to a figure that's too small for them.
// 2. `shared_site`: they're joined by those of the figures beneath that they would crowd out.
// 3. `within`: they go near the center of their site.
// 4. `squeezed`: they go in the largest gap that's left on it.
// 5. `near`: they go in a gap around it, which can always be found.
// In a heap that would take too long, so `label_in_heap` takes over after the first step.
fn Page.label_for(self, at: Size) -> Label {
  own = site_of(@stack, at)
  if own.size < unreadable_size and @beside(at, own.block) is some(area) {
    return Label { site: own, area }
  }

  neighbors = @stack.neighbors(at, own.outline.area)
  covers = neighbors.above.map(other => @stack.outline(other))
  if @stack.is_in_heap(at, neighbors) { return @label_in_heap(own, covers) }

  site = @shared_site(own, neighbors.beneath)
  obstacles = @numbers_on(site) + @marks_on(site, neighbors.above)
  area = site.within(covers, obstacles)
    else site.squeezed(site.core(), obstacles)
    else site.near(@taken + @marks)
  Label { site, area }
}

// It ignores the marks. If other numbers leave no place, it goes on top of them.
fn Page.label_in_heap(self, take site: Site, covers: [Outline]) -> Label {
  if site.within(covers, @numbers_on(site)) is some(area) { return Label { site, area } }
  Label { area: site.block.area_at(site.interior, site.size), site, is_clear: false }
}

fn Page.numbers_on(self, site: Site) -> List<Area> {
  @taken.filter(area => area.meets(site.outline.area))
}

// The marks that can be seen on a site. Its figure hides the thick edges of those beneath it.
fn Page.marks_on(self, site: Site, above: [Size]) -> List<Area> {
  var marks = @arrows.filter(arrow => arrow.meets(site.outline.area))
  for at in above {
    for facing in @stack.figures[at].facings { marks.push(@stack.outline(at).thick_edge(facing)) }
  }

  marks
}

// Some numbers, and the part of the page that they belong on. That's one figure, or the part that
// several have in common.
data Site {
  members: List<Size>,  // those figures' positions in the stack
  numbers: List<Int>,
  outline: Outline,
  interior: Area,
  block: Block,
  size: F64,  // of the font, if nothing is in the way
}

fn Site.new(
  take members: List<Size>,
  take numbers: List<Int>,
  outline: Outline,
  interior: Area,
) -> Site {
  block = Block.fitting(numbers, outline, interior)
  size = min(block.size_in(outline, interior), largest_size)
  Site { members, numbers, outline, interior, block, size }
}

fn site_of(stack: Stack, at: Size) -> Site {
  figure = stack.figures[at]
  Site([at], figure.numbers, figure.outline, figure.outline.interior(figure.facings))
}

// The largest rectangle that's all in its interior.
fn Site.core(self) -> Area {
  if not @outline.is_round { return @interior }
  @interior.inset(@interior.width * (1.0 - 0.5.sqrt()) / 2.0)
}

// A place next to a figure that's too small for its number, where no other figure is as close, but
// for those on the same spot.
fn Page.beside(self, at: Size, block: Block) -> Area? {
  gap = 0.3
  own = @stack.outline(at).area
  (width, height) = (block.width() * readable_size, block.height() * readable_size)
  (across, down) = ((own.width + width) / 2.0 + gap, (own.height + height) / 2.0 + gap)
  middles = [(0.0, -down), (across, 0.0), (0.0, down), (-across, 0.0)]

  // An arrow may have the middle of a long side.
  (aside_x, aside_y) = (own.width / 3.0, own.height / 3.0)
  off_middle = if own.width > own.height {
    [(aside_x, -down), (aside_x, down)]
  } else {
    [(across, aside_y), (-across, aside_y)]
  }

  for (x, y) in middles[..] + off_middle[..] {
    area = paper.centered(own.center_x() + x, own.center_y() + y, width, height)
    if not @frame.holds(area) { continue }
    around = area.inset(-2.0 * gap)
    is_in_the_way = @stack.any_neighbor(at, around, other => @crowds(other, at, area, around))
      or @taken.any(other => other.meets(around))
      or @marks.any(mark => mark.meets(area))
    if not is_in_the_way { return area }
  }

  none
}

// Whether the number of the figure `at`, if it's put at `area`, could be taken for that of `other`.
// It could if `other` reaches into the space `around` it, with two exceptions.
fn Page.crowds(self, other: Size, at: Size, area: Area, around: Area) -> Bool {
  (outline, own) = (@stack.outline(other), @stack.outline(at).area)
  if not outline.meets(around) { return false }

  // The number may lie on what its figure stands on, such as a stage.
  if other < at and outline.holds(own) { return false }

  // It may be close to another figure on the same spot, but not on it.
  center = paper.centered(own.center_x(), own.center_y(), 0.0, 0.0)
  outline.meets(area) or not outline.holds(center)
}

// A figure's number can leave too little space for that of one beneath it, as a seat pad's does for
// its chair's. Then they share the part that they have in common, if that gives the lower one a
// larger font. With no such figure beneath, the site stays as it is.
fn Page.shared_site(self, take own: Site, beneath: [Size]) -> Site {
  var common = own.core(), claimed = own.claimed(), site = own
  for at in reverse beneath {
    if not @stack.outline(at).area.meets(claimed) or @is_numbered[at] { continue }
    lower = site_of(@stack, at)
    size_alone = lower.size_clear_of(claimed)
    if size_alone >= min(lower.size, readable_size) { continue }
    joined = site.joined(lower, common.common(lower.core()))
    if size_alone >= joined.size { continue }
    common = joined.outline.area
    claimed = joined.claimed()
    site = joined
  }

  site
}

// What its numbers would take up at its center.
fn Site.claimed(self) -> Area { @block.spaced_area_at(@interior, @size) }

// The largest font that its numbers could have if they kept off this area.
fn Site.size_clear_of(self, area: Area) -> F64 {
  @block.largest_gap(@core(), [area], 0.0).map(gap => @block.size_for(gap)) else 0.0
}

// The numbers of both, on an area that they have in common.
fn Site.joined(self, other: Site, area: Area) -> Site {
  outline = Outline { area, is_round: false }
  Site(@members + other.members, (@numbers + other.numbers).sorted(), outline, outline.interior([]))
}

// How far a number may move from its site's center toward an edge.
const shifts = [0.0, -0.5, 0.5, -0.9, 0.9]

// A place on the site, near its center. It keeps off the figures that cover the site if it can
// still be read there, and otherwise at least off their numbers and marks.
fn Site.within(self, covers: [Outline], obstacles: [Area]) -> Area? {
  sizes = [@size, 0.75 * @size, 0.5 * @size, 0.35 * @size]
  for size in sizes.filter(one => one >= min(@size, readable_size)) {
    spot = @spot_for(size, area => {
      not covers.any(other => other.meets(area)) and not obstacles.any(other => other.meets(area))
    })

    if spot is some(area) { return area }
  }

  for size in sizes {
    spot = @spot_for(size, area => not obstacles.any(other => other.meets(area)))
    if spot is some(area) { return area }
  }

  none
}

fn Site.spot_for(self, size: F64, is_free: fn(Area) -> Bool) -> Area? {
  (width, height) = (@block.width() * size, @block.height() * size)
  for across in shifts {
    for down in shifts {
      x = @interior.center_x() + across * (@interior.width - width) / 2.0
      y = @interior.center_y() + down * (@interior.height - height) / 2.0
      area = paper.centered(x, y, width, height)
      if @outline.holds(area) and is_free(area) { return area }
    }
  }

  none
}

// A gap whose font is this many times smaller than the site's is a sliver, and is passed over.
const most_shrinking = 20.0

// A place in the largest gap between the obstacles, in a font that may be far smaller than usual.
fn Site.squeezed(self, space: Area, obstacles: [Area]) -> Area? {
  gap = try @block.largest_gap(space, obstacles, @size / most_shrinking)

  // It doesn't fill the gap, or it would run into the next number.
  @block.area_at(gap, min(0.8 * @block.size_for(gap), @size))
}

// How far past its site a number first looks for a gap, as a multiple of the font's size. It's
// short, so that the number stays as close as it can.
const first_reach = 0.25

// The last resort, for a site that has no gap: the search spreads out until there's one.
fn Site.near(self, obstacles: [Area]) -> Area {
  var reach = first_reach * @size
  loop {
    if @squeezed(@core().inset(-reach), obstacles) is some(area) { return area }
    reach *= 2.0
  }
}
