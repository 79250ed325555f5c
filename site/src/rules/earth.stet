// Every grain in the world. Other modules can only move grains by the methods here, so however they
// dig, kick or swallow, they can't make one or lose one.
import ./body { Body }
import ./grain { Grain, Soil, Wetness }

// A grain that's out of the ground.
pub data Mote { grain: Grain, body: Body }

// `supply` is how much of each soil the world began with.
pub type Earth {
  pub readonly cells: List<Grain?>,
  pub readonly airborne: List<Mote> = [],
  pub readonly indoors: List<Mote> = [],
  pub readonly supply: Supply,
}
  claim every method { @supply == old @supply }
  // Each soil's grains are all buried, airborne or indoors.
  claim every soil: Soil {
    count_buried(@cells, soil) + count_loose(@airborne, soil) + count_loose(@indoors, soil)
      == @supply.of_soil(soil)
  }

pub type Supply { needles: Int, loam: Int, clay: Int }

spec fn Supply.of_soil(self, soil: Soil) -> Int {
  match soil {
    :needles => @needles
    :loam => @loam
    :clay => @clay
  }
}

fn count_buried(cells: [Grain?], soil: Soil) -> Int { cells.count(cell => cell?.soil == soil) }

spec fn count_loose(motes: [Mote], soil: Soil) -> Int {
  motes.count(mote => mote.grain.soil == soil)
}

pub fn Earth.new(take cells: List<Grain?>) -> Earth {
  supply = Supply {
    needles: count_buried(cells, :needles),
    loam: count_buried(cells, :loam),
    clay: count_buried(cells, :clay),
  }

  Earth { cells, supply }
}

// ## In the ground

pub fn Earth.swap(edit self, first: Int, second: Int) { @cells.swap(first, second) }

pub fn Earth.set_wetness(edit self, cell: Int, wetness: Wetness) {
  if edit @cells[cell] is some(grain) { grain.wetness = wetness }
}

// ## Through the air

// Throws a cell's grain, if it has one.
pub fn Earth.fling(edit self, cell: Int, body: Body) {
  grain = @cells[cell] else return
  @airborne.push(Mote { grain, body })
  @cells[cell] = none
}

pub fn Earth.move_airborne(edit self, mote: Int, body: Body) { @airborne[mote].body = body }

// A mote can't land in a cell that's taken. If it does land, the last mote takes its number.
pub fn Earth.land(edit self, mote: Int, cell: Int) {
  if @cells[cell] is none { @cells[cell] = @airborne.swap_remove(mote).grain }
}

// ## Through the hut

// Takes a cell's grain indoors, if it has one.
pub fn Earth.swallow(edit self, cell: Int, body: Body) {
  grain = @cells[cell] else return
  @indoors.push(Mote { grain, body })
  @cells[cell] = none
}

pub fn Earth.move_indoors(edit self, mote: Int, body: Body) { @indoors[mote].body = body }

// Throws a mote out of the door. The last one indoors takes its number.
pub fn Earth.spill(edit self, mote: Int, body: Body) {
  @airborne.push(Mote { grain: @indoors.swap_remove(mote).grain, body })
}
