// The map that the player builds, and the errands that they plan.
import ./grid { Cell, cell_count }
import ./plan { Plan, plan_in, usual_plans }
import ./source { Source }
import ./tile { Tile }

pub type Village { tiles: List<Tile>, pub readonly kennel: Cell, pub readonly plans: List<Plan> }
  claim @tiles.size == cell_count
  claim @tiles[@kennel] == :kennel
  // No building stands in two places, so each scent has just one source.
  claim every a in 0..cell_count {
    every b in 0..cell_count {
      a == b or not @tiles[a].is_building() or @tiles[a] != @tiles[b]
    }
  }
  // Each resident has one plan, which the page would allow. With no home, it's their usual one.
  claim @plans.size == usual_plans.size
  claim every i, plan in @plans {
    plan.resident == usual_plans[i].resident
      and plan.is_allowed()
      and (plan == usual_plans[i] or @tiles.has(:door(plan.resident)))
  }

// A field with nothing in it but the kennel.
pub fn Village.new(kennel: Cell) -> Village {
  claim result.plans == usual_plans

  var tiles = List.filled(cell_count, Tile.lawn)
  tiles[kennel] = :kennel
  Village { tiles, kennel, plans: usual_plans }
}

pub fn Village.at(self, cell: Cell) -> Tile { @tiles[cell] }

pub fn Village.site_of(self, building: Tile) -> Cell? { Cell.of(try @tiles.find(building)) }

pub fn Village.door_of(self, source: Source) -> Cell? {
  claim if result is some(cell) { @at(cell) == :door(source) }
  claim if result is none {
    every cell: Cell { @at(cell) != :door(source) }
  }

  @site_of(:door(source))
}

pub fn Village.sources(self) -> List<Source> {
  Source.all.filter(source => @door_of(source) is not none)
}

pub fn Village.plan_of(self, resident: Source) -> Plan { plan_in(@plans, resident) }

// Puts a tile on a cell, unless a building stands there. A building that's already in the village
// moves, and leaves a lawn behind.
pub fn Village.put(edit self, cell: Cell, tile: Tile) {
  claim if (old self).at(cell).is_building() { self == old self } else { @at(cell) == tile }

  // Nothing else that the player built or planned is harmed.
  claim @plans == old @plans
  claim every other: Cell {
    other == cell
      or @at(other) == (old self).at(other)
      or (tile.is_building() and (old self).at(other) == tile and @at(other) == :lawn)
  }

  if @tiles[cell].is_building() { return }
  if tile.is_building() and @tiles.find(tile) is some(site) { @tiles[site] = :lawn }
  @tiles[cell] = tile
  if tile == :kennel { @kennel = cell }
}

// Turns a cell back into lawn. The kennel can be moved, but not cleared away.
pub fn Village.clear(edit self, cell: Cell) {
  claim every other: Cell {
    @at(other) == (if other == cell and cell != old @kennel { :lawn } else { (old self).at(other) })
  }

  // Clearing a home forgets its errands, and nobody else's.
  claim every i, plan in old @plans {
    @plans[i] == (if (old self).at(cell) == :door(plan.resident) { usual_plans[i] } else { plan })
  }

  if @plans.find_where(plan => @tiles[cell] == :door(plan.resident)) is some(i) {
    @plans[i] = usual_plans[i]
  }

  if cell != @kennel { @tiles[cell] = :lawn }
}

// Does nothing if the plan isn't allowed, or its resident has no home here.
pub fn Village.set_plan(edit self, plan: Plan) {
  spec is_taken = plan.is_allowed()
    and any cell: Cell { (old self).at(cell) == :door(plan.resident) }
  claim every i, before in old @plans {
    @plans[i] == (if is_taken and before.resident == plan.resident { plan } else { before })
  }

  claim every cell: Cell { @at(cell) == (old self).at(cell) }

  if not plan.is_allowed() or @door_of(plan.resident) is none { return }
  if @plans.find_where(other => other.resident == plan.resident) is some(i) { @plans[i] = plan }
}

// The cells that differ. Two villages may have none, and still differ in their errands.
pub fn Village.differences(self, other: Village) -> List<Cell> {
  var cells = List<Cell>()
  for cell in 0..cell_count {
    if @at(cell) != other.at(cell) { cells.push(cell) }
  }

  cells
}
