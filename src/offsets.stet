// Collects the places that a vector scan finds, from one mask after another.
import masks

// A mask has a bit for each lane of a window, and a block has a mask for each of its windows.
pub const lanes = 64
pub const windows = 64
pub const block_bytes = windows * lanes

pub type Offsets { slots: List<Size> = [], count: Size = 0 }

pub fn Offsets.new() -> Offsets { Offsets {} }

// Adds `start` plus the position of each set bit. How many there are can't be predicted, so the
// `usual` number of slots are written with no branch, and any extra ones are overwritten later.
pub inline fn Offsets.add<usual>(edit self, start: Size, mask: u64) {
  if @count + lanes > @slots.size { @slots.grow_by(@slots.size + lanes, 0) }

  edit free = @slots[@count..@count + lanes]
  var left = mask
  for k in 0..usual {
    free[k] = start + masks.first_set_bit(left)
    left = masks.clear_first_set_bit(left)
  }

  found = mask.count_ones()
  if left != 0 {
    for k in usual..found {
      free[k] = start + masks.first_set_bit(left)
      left = masks.clear_first_set_bit(left)
    }
  }

  @count += found
}

// Most of a block's masks are empty, so a mask of the masks picks out the others.
pub inline fn Offsets.add_block<usual>(edit self, start: Size, found: [u64]) {
  require found.size == windows

  var left = masks.bitmask_x64(w => found[w] != 0)
  while left != 0 {
    w = masks.first_set_bit(left)
    @add<usual>(start + w * lanes, found[w])
    left = masks.clear_first_set_bit(left)
  }
}

pub fn Offsets.into_list(take self) -> List<Size> {
  var list = take @slots
  list.truncate(@count)
  list
}
