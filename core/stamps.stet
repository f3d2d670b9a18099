// Remembers when each slot was last touched, in two bytes for each slot.
//
// Time is counted in ticks, and a slot's stamp is the low 16 bits of its tick. A block of 64 slots
// and a region of 64 blocks each keep their latest tick in full, so an untouched one is skipped in
// one comparison, however old it is. A set of slots or of blocks is a mask with a bit for each.
import masks { Lane64 }

pub const slots_per_block = 64
pub const blocks_per_region = 64
pub const slots_per_region = slots_per_block * blocks_per_region

// The most ticks that a stamp can be ahead of its block's floor.
const stamp_span = 65_535

// How many ticks back the stamps can always see. It's a little short of a stamp's span, so that a
// block has to raise its floor only once in several thousand ticks.
pub const max_lookback = 60_000

// Tick 0 is the time before anything was touched.
pub type Tick = Int where it >= 0

// A stamp stands for the first tick from the floor on that has those low bits. A slot that was last
// touched before the floor is stamped with the floor.
type Block { floor: Tick = 0, stamps: [u16; 64] = [0; 64] }

type Region {
  latest: Tick = 0,
  block_latest: [Tick; 64] = [0; 64],
  blocks: [Block; 64] = [Block {}; 64],
}

pub type Stamps { pub readonly latest: Tick, is_sealed: Bool, regions: List<Region> }

pub fn Stamps.new() -> Stamps { Stamps { latest: 0, is_sealed: true, regions: [] } }

// Records that a slot was touched after every tick that has been sealed.
pub fn Stamps.touch(edit self, slot: u32) {
  if @is_sealed {
    @latest += 1
    @is_sealed = false
  }

  region = Int(slot) / slots_per_region
  if region >= @regions.size { @regions.grow_to(region + 1, Region {}) }
  @regions[region].touch(Int(slot) % slots_per_region, @latest)
}

// Ends the current tick and returns it. The next one doesn't start until something is touched, so
// no time passes while nothing happens.
pub fn Stamps.seal(edit self) -> Tick {
  @is_sealed = true
  @latest
}

// Whether the stamps can still tell what was touched after this tick.
pub fn Stamps.remembers(self, since: Tick) -> Bool { @latest - since <= max_lookback }

// Returns the blocks of a region that were touched after a tick.
pub simd fn Stamps.blocks_touched(self, region_index: Size, since: Tick) -> u64 {
  region = @regions.get(region_index) else return 0
  if region.latest <= since { return 0 }
  masks.bitmask_x64(block => region.block_latest[block] > since)
}

// Returns the slots of a block that were touched after a tick.
pub simd fn Stamps.slots_touched(self, block_index: Size, since: Tick) -> u64 {
  require @remembers(since)

  region = @regions.get(block_index / blocks_per_region) else return 0
  block = block_index % blocks_per_region
  if region.block_latest[block] <= since { return 0 }
  region.blocks[block].touched(since)
}

fn Region.touch(edit self, offset: Int, now: Tick) {
  require 0 <= offset < slots_per_region

  block = offset / slots_per_block
  @latest = now
  @block_latest[block] = now
  @blocks[block].touch(offset % slots_per_block, now)
}

// A block deals with the wrap only when it's touched, so there's never a pause to sweep them all.
fn Block.touch(edit self, lane: Lane64, now: Tick) {
  if now - @floor > stamp_span { @raise_floor(now - max_lookback) }
  @stamps[lane] = u16.wrap(now)
}

fn Block.raise_floor(edit self, floor: Tick) {
  for lane in 0..slots_per_block {
    if @height(lane) < floor - @floor { @stamps[lane] = u16.wrap(floor) }
  }

  @floor = floor
}

inline fn Block.touched(self, since: Tick) -> u64 {
  seen = u16(since - @floor)
  masks.bitmask_x64(lane => @height(lane) > seen)
}

// How many ticks a stamp is ahead of the floor.
inline fn Block.height(self, lane: Lane64) -> u16 { @stamps[lane] -% u16.wrap(@floor) }
