// A fabric with the motifs that have been finished on it: what it scores, and what it stands to
// lose.
import ./fabric {
  Column, Fabric, Ladder, Row, Spot, columns, filling_takes_room, is_finished, is_last_finished,
  is_linked, is_snagged, room,
}
import ./motifs { Motif, Part, Pattern, all_motifs, survives }

// What a sampler scores on top of its motifs.
pub const sampler_bonus = 20

// A motif that's been ruined stays in the list, so that the sweater can show what was lost.
pub type Sweater { pub readonly fabric: Fabric, pub readonly motifs: List<Motif> }
  // No stitch is ever counted in two motifs.
  claim every later in 0..@motifs.size {
    every earlier in 0..later { not @motifs[later].overlaps(@motifs[earlier]) }
  }
  // Each is from the pattern book, and has no gap that knitting could mend.
  claim every motif in @motifs {
    all_motifs.has(motif) and every part in motif.parts { @fabric.at(part.spot) != :open }
  }
  // No whole motif is overlooked, unless one of its stitches is already in another.
  claim every motif in all_motifs {
    if survives(motif, @fabric) {
      @motifs.has(motif) or any counted in @motifs { motif.overlaps(counted) }
    }
  }

pub fn Sweater.new() -> Sweater { Sweater { fabric: Fabric {}, motifs: [] } }

pub fn Sweater.score(self) -> Int {
  // The score is the points of the motifs that survive, one bonus for a sampler, and nothing else.
  claim result
    == @motifs.sum(motif => if survives(motif, @fabric) { Int(motif.pattern.points) } else { 0 })
      + (if has_every_kind(@motifs, @fabric) { 20 } else { 0 })

  motif_points(@motifs, @fabric) + @bonus()
}

// This isn't a method, since a darn needs it before the sweater's claims are true again.
fn motif_points(motifs: [Motif], fabric: Fabric) -> Int { motifs.sum(motif => motif.score(fabric)) }

pub fn Sweater.bonus(self) -> Int {
  if @is_sampler() { sampler_bonus } else { 0 }
}

pub fn Sweater.is_sampler(self) -> Bool {
  claim result == has_every_kind(@motifs, @fabric)

  Pattern.all.all(pattern => @count_whole(pattern) > 0)
}

spec fn has_every_kind(motifs: [Motif], fabric: Fabric) -> Bool {
  opaque

  every pattern: Pattern {
    any motif in motifs { motif.pattern == pattern and survives(motif, fabric) }
  }
}

// How many of the patterns have a whole motif.
pub fn Sweater.whole_kinds(self) -> Int { Pattern.all.count(pattern => @count_whole(pattern) > 0) }

pub fn Sweater.count_whole(self, pattern: Pattern) -> Int {
  @motifs.count(motif => motif.pattern == pattern and motif.is_whole(@fabric))
}

// What these motifs would score if none were ruined.
pub spec fn worth(motifs: [Motif]) -> Int { motifs.sum(motif => Int(motif.pattern.points)) }

// The points that a snag would cost if it were the next thing in this column.
pub fn Sweater.risk(self, column: Column) -> Int {
  ladder = @fabric.ladder(@fabric.top_of(column) else return 0)
  @motifs.sum(motif => loss(motif, @fabric, ladder)) + @bonus_loss(ladder)
}

// A ladder takes the bonus unless it spares a whole motif of every kind.
fn Sweater.bonus_loss(self, ladder: Ladder) -> Int {
  claim result == if takes_a_kind(@motifs, @fabric, ladder) { @bonus() } else { 0 }

  is_spared = Pattern.all.all(pattern => @motifs.any(motif => {
    motif.pattern == pattern and motif.is_whole(@fabric) and not motif.is_crossed_by(ladder)
  }))

  if is_spared { 0 } else { @bonus() }
}

// Whether the ladder would leave one of the kinds with no whole motif.
spec fn takes_a_kind(motifs: [Motif], fabric: Fabric, ladder: Ladder) -> Bool {
  opaque

  any pattern: Pattern {
    every motif in motifs {
      if motif.pattern == pattern and survives(motif, fabric) { motif.is_crossed_by(ladder) }
    }
  }
}

fn loss(motif: Motif, fabric: Fabric, ladder: Ladder) -> Int {
  if motif.is_crossed_by(ladder) { motif.score(fabric) } else { 0 }
}

// Whether a snag on top of some column would drop one of the motif's stitches.
spec fn is_in_reach(motif: Motif, fabric: Fabric) -> Bool {
  any column in 0..columns {
    fabric.top_of(column) is some(top)
      and any part in motif.parts { is_linked(fabric, top, part.spot.row, part.spot.column) }
  }
}

// Whether a single snag, on top of some column, would take a kind.
spec fn is_kind_in_reach(motifs: [Motif], fabric: Fabric) -> Bool {
  any column in 0..columns {
    fabric.top_of(column) is some(top) and takes_a_kind(motifs, fabric, fabric.ladder(top))
  }
}

// The points that a snag in one column or another could still take.
pub fn Sweater.exposed(self) -> Int {
  claim result
    == @motifs.sum(motif => if is_in_reach(motif, @fabric) { motif.score(@fabric) } else { 0 })
      + (if is_kind_in_reach(@motifs, @fabric) { @bonus() } else { 0 })

  ladders = @fabric.ladders()
  points = @motifs.sum(motif => ladders.map(ladder => loss(motif, @fabric, ladder)).max() else 0)
  bonus = ladders.map(ladder => @bonus_loss(ladder)).max() else 0
  proof worst_ladders_take_what_is_in_reach(self)
  points + bonus
}

// The most that any one ladder takes of a motif, or of the bonus, is all of it if it's in reach,
// and otherwise nothing.
proof fn worst_ladders_take_what_is_in_reach(sweater: Sweater) {
  spec motifs = sweater.motifs
  spec fabric = sweater.fabric
  spec ladders = fabric.ladders()
  claim motifs.sum(motif => ladders.map(ladder => loss(motif, fabric, ladder)).max() else 0)
    == motifs.sum(motif => if is_in_reach(motif, fabric) { motif.score(fabric) } else { 0 })
  claim (ladders.map(ladder => sweater.bonus_loss(ladder)).max() else 0)
    == if is_kind_in_reach(motifs, fabric) { sweater.bonus() } else { 0 }

  prove every motif in motifs {
    every ladder in ladders {
      if motif.is_crossed_by(ladder) { is_in_reach(motif, fabric) }
    }
  }

  prove every motif in motifs {
    (ladders.map(ladder => loss(motif, fabric, ladder)).max() else 0)
      == if is_in_reach(motif, fabric) { motif.score(fabric) } else { 0 }
  }
}

pub fn Sweater.snag(edit self, column: Column) {
  // The risk preview reports the real cost.
  claim @score() == old @score() - old @risk(column)

  // A snag never earns points, and never takes more than there are.
  claim 0 <= @score() <= old @score()
  claim @bonus() <= old @bonus()

  // The cost comes from a real snag, which drops the linked stitches and no others.
  claim if (old @fabric).top_of(column) is some(top) {
    is_snagged(old @fabric, top, @fabric)
  } else {
    @fabric == old @fabric
  }

  claim @motifs == old @motifs and @fabric.lifelines == old @fabric.lifelines
  claim @fabric.darns == old @fabric.darns
  claim room(@fabric) >= room(old @fabric) - 1

  spot = @fabric.top_of(column) else return
  @fabric.snag(spot)
  proof filling_takes_room(old @fabric, spot, @fabric)

  // The total falls by the risk because each motif's score falls by its loss.
  prove every motif in @motifs {
    motif.score(@fabric)
      == motif.score(old @fabric) - loss(motif, old @fabric, (old @fabric).ladder(spot))
  }
}

pub fn Sweater.knit(edit self, parts: [Part]) {
  // Nothing is ever knitted over a stitch or a scar.
  proved require every part in parts { @fabric.at(part.spot) == :open }
  proved require every later in 0..parts.size {
    every earlier in 0..later { parts[earlier].spot != parts[later].spot }
  }

  claim every part in parts { @fabric.at(part.spot) == :knit(part.stitch) }
  claim every spot: Spot {
    @fabric.at(spot) == (old @fabric).at(spot) or any part in parts { part.spot == spot }
  }

  claim @fabric.lifelines == old @fabric.lifelines and @fabric.darns == old @fabric.darns
  claim room(@fabric) == room(old @fabric) - parts.size
  claim every row: Row {
    if is_finished(old @fabric, row) { is_finished(@fabric, row) }
  }

  // No motif is forgotten, even a ruined one, and only a finished one is added.
  claim @motifs.size >= old @motifs.size
  claim every i, motif in @motifs {
    if i < old @motifs.size {
      motif == old @motifs[i]
    } else {
      all_motifs.has(motif) and survives(motif, @fabric)
    }
  }

  // A stitch neither ruins a motif nor mends one, so it earns just the motifs that it finishes,
  // and the bonus if they make a sampler.
  claim every motif in old @motifs { survives(motif, @fabric) == survives(motif, old @fabric) }
  claim @score() - old @score() == worth(@motifs) - worth(old @motifs) + @bonus() - old @bonus()
  claim @bonus() >= old @bonus()
  claim @score() >= old @score()

  for done, part in parts {
    invariant room(@fabric) == room(old @fabric) - done

    spec before = @fabric
    @fabric.cells[part.spot.row][part.spot.column] = :knit(part.stitch)
    proof filling_takes_room(before, part.spot, @fabric)
  }

  count_finished(edit @motifs, @fabric)
}

// Brings dropped stitches back, and returns the points of the ruined motifs that are whole again.
pub fn Sweater.darn(edit self, parts: [Part]) -> Int {
  // A darn brings back only what a snag dropped in that place.
  proved require every part in parts { @fabric.at(part.spot) == :dropped(part.stitch) }

  claim is_darned_with(old @fabric, parts, @fabric)
  claim room(@fabric) == room(old @fabric)

  // No motif is forgotten, and only a finished one is added.
  claim @motifs.size >= old @motifs.size
  claim every i, motif in @motifs {
    if i < old @motifs.size {
      motif == old @motifs[i]
    } else {
      all_motifs.has(motif) and survives(motif, @fabric)
    }
  }

  // A darn earns the motifs that it wins back, those that it finishes, and a new sampler's bonus.
  claim result == restored(old self, @fabric) and result >= 0
  claim @score() - old @score()
    == result + worth(@motifs) - worth(old @motifs) + @bonus() - old @bonus()
  claim @bonus() >= old @bonus()
  claim @score() >= old @score()

  points_before = motif_points(@motifs, @fabric)
  for done, part in parts {
    invariant is_darned_with(old @fabric, parts[..done], @fabric)

    @fabric.cells[part.spot.row][part.spot.column] = :knit(part.stitch)
    @fabric.darns[part.spot.row][part.spot.column] = true
  }

  prove every spot: Spot {
    (@fabric.at(spot) == :open) == ((old @fabric).at(spot) == :open)
  }

  // No motif is harmed, so the total rises by just the ones that are whole again.
  prove every motif in @motifs {
    if survives(motif, old @fabric) { survives(motif, @fabric) }
  }

  won_back = motif_points(@motifs, @fabric) - points_before
  count_finished(edit @motifs, @fabric)
  won_back
}

// These stitches are back and marked as darned, and nothing else has changed.
pub spec fn is_darned_with(before: Fabric, parts: [Part], after: Fabric) -> Bool {
  after.lifelines == before.lifelines
    and (every part in parts {
      after.at(part.spot) == :knit(part.stitch) and after.darns[part.spot.row][part.spot.column]
    })
    and every spot: Spot {
      (after.at(spot) == before.at(spot)
          and after.darns[spot.row][spot.column] == before.darns[spot.row][spot.column])
        or any part in parts { part.spot == spot }
    }
}

// The points of a sweater's ruined motifs that are whole on another fabric.
pub spec fn restored(sweater: Sweater, fabric: Fabric) -> Int {
  sweater.motifs.sum(motif => {
    if survives(motif, fabric) and not survives(motif, sweater.fabric) {
      Int(motif.pattern.points)
    } else {
      0
    }
  })
}

// Adds each whole motif that shares no stitch with one that's counted.
fn count_finished(edit counted: List<Motif>, fabric: Fabric) {
  for done, motif in all_motifs {
    invariant every seen in all_motifs[..done] {
      if survives(seen, fabric) { counted.has(seen) or not seen.is_apart_from(counted) }
    }

    invariant counted.sum(each => each.score(fabric))
        - (old counted).sum(each => each.score(fabric))
      == worth(counted) - worth(old counted)

    if motif.is_whole(fabric) and motif.is_apart_from(counted) { counted.push(motif) }
  }
}

// A lifeline goes through the last finished row, if there is one and it has none yet.
pub fn Sweater.lifeline_row(self) -> Row? {
  claim every row: Row {
    (result == row) == (is_last_finished(@fabric, row) and not @fabric.lifelines[row])
  }

  row = try Row.of(@fabric.finished_rows() - 1)
  if @fabric.lifelines[row] { none } else { row }
}

pub fn Sweater.thread_lifeline(edit self, row: Row) { @fabric.lifelines[row] = true }
