// The belt, and where each item that was fed onto it is now. Only this module can move an item.

// A length on the belt, up to a kilometer.
pub type Millimeters = Int where 0 <= it <= 1_000_000

// Seen from above, an item is a square.
pub data Item {
  material: Size,  // a position in the setup's materials
  grams: Size,
  across_mm: Millimeters,  // from the belt's left edge to the item's center
  half_side_mm: Millimeters,
}

// Each sorter has a bin for each material that they pick.
pub data Pick { sorter: Size, bin: Size, at_ms: Size }

pub type Place = on_belt | binned(Pick) | rejects(was_covered: Bool)

// An item that has been fed. `mark_mm` is how far the belt had run when it landed.
pub data Piece { item: Item, mark_mm: Size, place: Place }

// The circle that a sorter's hands can get to.
pub data Reach { along_mm: Millimeters, across_mm: Millimeters, radius_mm: Millimeters }

pub type Belt {
  pub readonly length_mm: Millimeters,
  pub readonly run_mm: Size = 0,
  pub readonly pieces: List<Piece> = [],  // in the order that they landed, so later ones are on top
  passed: Size = 0,                       // how many pieces' marks have gone over the end
  widest_half_mm: Millimeters = 0,
}
  claim every i in 0..@pieces.size, j in i..@pieces.size {
    @pieces[i].mark_mm <= @pieces[j].mark_mm
  }
  claim every piece in @pieces { piece.mark_mm <= @run_mm }
  claim every piece in @pieces { piece.item.half_side_mm <= @widest_half_mm }
  claim @passed <= @pieces.size
  claim every i in 0..@passed { @pieces[i].place is not :on_belt }

  // Only what has gone over the end is in the rejects.
  claim every piece in @pieces {
    if piece.place is :rejects(_) { @run_mm - piece.mark_mm > @length_mm }
  }

pub fn Belt.new(length_mm: Millimeters) -> Belt {
  claim result.pieces.is_empty()

  Belt { length_mm }
}

// Drops an item at the head of the belt, on top of whatever is there.
pub fn Belt.feed(edit self, item: Item) {
  claim @pieces == old @pieces + [Piece { item, mark_mm: @run_mm, place: :on_belt }]

  @widest_half_mm = max(@widest_half_mm, item.half_side_mm)
  @pieces.push(Piece { item, mark_mm: @run_mm, place: :on_belt })
}

// Returns how far a piece's center is from the head of the belt.
pub fn Belt.along_mm(self, index: Size) -> Int { @run_mm - @pieces[index].mark_mm }

// Moves the belt on until it has run `run_mm` in all.
pub fn Belt.run_to(edit self, run_mm: Size) {
  require run_mm >= @run_mm
  claim @run_mm == run_mm and @pieces.size == old @pieces.size

  // What goes over the end falls into the rejects, and nothing else changes its place.
  claim every i in 0..@pieces.size {
    is_carried((old @pieces)[i], @pieces[i], run_mm - @length_mm)
  }

  // It's marked as covered if it was hidden as it fell.
  claim every i in 0..@pieces.size {
    if (old @pieces)[i].place is :on_belt and @pieces[i].place is :rejects(was_covered) {
      was_covered == is_hidden(old @pieces, i)
    }
  }

  @run_mm = run_mm
  while @passed < @pieces.size and @along_mm(@passed) > @length_mm {
    if @pieces[@passed].place is :on_belt {
      was_covered = @is_covered(@passed)
      @pieces[@passed].place = :rejects(was_covered)
    }

    @passed += 1
  }
}

spec fn is_carried(before: Piece, after: Piece, mark_at_end: Int) -> Bool {
  if before.place is :on_belt and before.mark_mm < mark_at_end {
    after.item == before.item and after.mark_mm == before.mark_mm and after.place is :rejects(_)
  } else {
    after == before
  }
}

// A piece is hidden while a later one, still on the belt, lies over its center.
pub spec fn is_hidden(pieces: [Piece], index: Int) -> Bool {
  any above in index + 1..pieces.size {
    pieces[above].place is :on_belt
      and (pieces[above].mark_mm - pieces[index].mark_mm).abs() <= pieces[above].item.half_side_mm
      and (pieces[above].item.across_mm - pieces[index].item.across_mm).abs()
        <= pieces[above].item.half_side_mm
  }
}

pub fn Belt.is_covered(self, index: Size) -> Bool {
  require index < @pieces.size
  claim result == is_hidden(@pieces, index)

  below = @pieces[index]
  for later in index + 1..@pieces.size {
    above = @pieces[later]
    behind_mm = above.mark_mm - below.mark_mm
    if behind_mm > @widest_half_mm { return false }  // The rest landed even further behind.
    aside_mm = (above.item.across_mm - below.item.across_mm).abs()
    if max(behind_mm, aside_mm) <= above.item.half_side_mm and above.place is :on_belt {
      return true
    }
  }

  false
}

// Returns the pieces on the belt whose centers this one lies over, or did until it was picked.
pub fn Belt.beneath(self, index: Size) -> List<Size> {
  above = @pieces[index]
  var found = List<Size>()
  for earlier in reverse 0..index {
    below = @pieces[earlier]
    if above.mark_mm - below.mark_mm > above.item.half_side_mm { break }
    aside_mm = (above.item.across_mm - below.item.across_mm).abs()
    if aside_mm <= above.item.half_side_mm and below.place is :on_belt { found.push(earlier) }
  }

  found
}

pub fn Reach.includes(self, along_mm: Int, across_mm: Millimeters) -> Bool {
  ahead = along_mm - @along_mm
  aside = across_mm - @across_mm
  ahead * ahead + aside * aside <= @radius_mm * @radius_mm
}

pub spec fn is_within(x: Int, y: Int, radius: Int) -> Bool { x * x + y * y <= radius * radius }

pub fn Belt.can_pick(self, index: Size, reach: Reach) -> Bool {
  require index < @pieces.size
  claim result
    == (@pieces[index].place is :on_belt
      and not is_hidden(@pieces, index)
      and is_within(
        @run_mm - @pieces[index].mark_mm - reach.along_mm,
        @pieces[index].item.across_mm - reach.across_mm,
        reach.radius_mm,
      ))

  piece = @pieces[index]
  piece.place is :on_belt
    and reach.includes(@along_mm(index), piece.item.across_mm)
    and not @is_covered(index)
}

// Moves a piece to a bin. There's no other way into one.
pub fn Belt.pick(edit self, index: Size, reach: Reach, pick: Pick) {
  require index < @pieces.size
  proved require @can_pick(index, reach)
  claim @pieces.size == old @pieces.size
  claim @pieces[index] == Piece { ..(old @pieces)[index], place: :binned(pick) }
  claim every i in 0..@pieces.size { i == index or @pieces[i] == (old @pieces)[i] }

  @pieces[index].place = :binned(pick)
}
