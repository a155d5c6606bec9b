// Every limit on a product's working memory, and the estimates that are held against them.
// README.md's "Working memory" is the caller's account of this file, so change them together.

import ./block { block_length, block_rows, panel_count, panel_width }
import ./format { Format }

const mebibyte = 1 << 20

// A sum is an Int, and no entry is larger.
pub const sum_bytes = 8

// Bands, and the estimates here, are for this many cores.
pub const usual_cores = 4

// However large its strips or pieces are, a batch has this many, so that there are some to share.
const min_batch = 8

// The packed route

// A packed copy of a whole operand that's no larger than this isn't worth avoiding.
const small_copy_bytes = 32 * mebibyte

// A product that's shared by its depth has up to this many partial sums.
pub const max_partial_sums = 16

// A wide product goes through its columns in batches, which take about this much memory. The cores
// wait for each other after each one, but one that several bands read has to stay in the cache.
pub const band_batch_bytes = 4 * mebibyte
pub const column_batch_bytes = 8 * mebibyte

// The kernel for a single vector packs all of it at once, so it doesn't take a longer one.
pub const max_vector_bytes = 4 * mebibyte

// An operand's rows, and the format that a product reads them in.
pub data Packing { rows: Size, format: Format }

// Returns the memory that one slab takes. A lane is four bytes.
fn Packing.slab_bytes(self) -> i128 {
  i128(@format.planes()) * panel_count(@rows) * (panel_width * block_length * 4)
}

// The same, for one strip of an operand of this depth.
pub fn Packing.strip_bytes(self, depth: Size) -> Int {
  4 * @format.planes() * block_rows * depth.ceil_div(@format.lane_depth())
}

// The same, for a copy of all of it. If a view's rows overlap, that can far exceed its storage.
pub fn Packing.copy_bytes(self, depth: Size) -> i128 { @slab_bytes() * @format.slab_count(depth) }

// Sharing by depth copies neither operand. However deep the product is, it holds the partial sums,
// and a slab of the right operand for each one that's being worked on.
fn by_depth_bytes(left: Packing, right: Packing, sums_in_progress: Size) -> i128 {
  product_bytes = i128(left.rows) * right.rows * sum_bytes
  max_partial_sums * product_bytes + sums_in_progress * right.slab_bytes()
}

// A plain product is shared by depth if another way would take a larger copy than this. Each core
// works on one partial sum.
pub fn max_copy_bytes(left: Packing, right: Packing) -> i128 {
  max(by_depth_bytes(left, right, sums_in_progress: usual_cores), small_copy_bytes)
}

// Returns how many strips of this size go in a batch.
pub fn batch_strips(batch_bytes: Size, strip_bytes: Int) -> Size {
  claim result > 0

  max(batch_bytes / strip_bytes, min_batch)
}

// The direct route

// It copies this much of its thinner operand at a time, or of a product that it has to transpose.
const direct_copy_bytes = 4 * mebibyte

// But no stretch or batch is cut shorter than this, which takes 4 KiB for each thin row or column.
pub const min_direct_length = 512

// Returns the length of a stretch or a batch, if the thinner operand has this many rows or columns.
pub fn direct_length(thin: Size) -> Size {
  claim result >= min_direct_length

  max(direct_copy_bytes / sum_bytes / thin, min_direct_length)
}

// Scaled products

// A product whose sums would take this much is large, and is made a piece at a time.
const large_product_bytes = 2 * mebibyte

// A piece's sums take about this much, unless a single strip's take more.
const piece_bytes = mebibyte / 4

// A wide product's pieces are made in batches. These limit a batch's scaled entries, and the sums
// that pass through the cores to make them.
const scaled_batch_bytes = 8 * mebibyte
const scaled_batch_sum_bytes = 16 * mebibyte

pub fn is_large(rows: Size, columns: Size) -> Bool {
  i128(rows) * columns >= large_product_bytes / sum_bytes
}

// Returns how many strips of the product's longer side go in a piece.
pub fn piece_strips(shorter_side: Size) -> Size {
  claim result > 0

  max(piece_bytes / sum_bytes / shorter_side / block_rows, 1)
}

// Returns how many pieces of this shape go in a batch.
pub fn batch_pieces(rows: Size, columns: Size, entry_bytes: Int) -> Size {
  claim result > 0

  entries = min(scaled_batch_sum_bytes / sum_bytes, scaled_batch_bytes / entry_bytes)
  max(entries / rows / columns, min_batch)
}

// A large product gives up on strips if they'd take a larger copy than this. Its other ways are
// slower, so the copy may take the most that sharing by depth could on any number of cores.
pub fn max_scaled_copy_bytes(left: Packing, right: Packing) -> i128 {
  max(by_depth_bytes(left, right, sums_in_progress: max_partial_sums), small_copy_bytes)
}
