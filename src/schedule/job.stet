// A product that's ready to be shared out, and the steps that every way of sharing it takes.

part of schedule

type Job {
  left: Packing,
  right: Packing,
  depth: Size,
  slabs: Size,
  passes: List<Pass>,
  operands: ProofOnly<Operands>,
}
  claim is_sound(@operands, Scheme { left: @left.format, right: @right.format, passes: @passes })
  claim @operands.xs.columns == @operands.ys.columns
    and slabs_in(@operands.ys, @right.format) == @slabs
  claim @left.rows == @operands.xs.rows > 0 and @right.rows == @operands.ys.rows > 0
  claim @depth == @operands.xs.columns > 0 and @slabs == slabs_in(@operands.xs, @left.format)

// The region of the product that one list holds. It starts at these strips of the two operands, has
// `stride` columns, and adds up the slabs from `first_slab` on.
type Patch { down: Size = 0, across: Size = 0, stride: Size, first_slab: Size = 0 }

fn job_for(a: Summary, b: Summary, xs: ProofOnly<Grid>, ys: ProofOnly<Grid>) -> Job {
  proved require a.covers(xs)
    and ys.is_within(b.range)
    and ys.rows == b.columns
    and ys.columns == a.columns
  proved require a.rows > 0 and b.columns > 0 and not has_only_zeros(a, b)
  claim result.operands.xs == xs and result.operands.ys == ys
  claim result.left.format.planes() <= 4 and left_format(a.range).can_become(result.left.format)
  claim result.right.format.planes() <= 4 and right_format(b.range).can_become(result.right.format)

  scheme = scheme_for(a, b)
  spec operands = Operands { xs, ys, a: a.range, b: b.range }
  Job {
    left: Packing { rows: a.rows, format: scheme.left },
    right: Packing { rows: b.columns, format: scheme.right },
    depth: a.columns,
    slabs: scheme.left.slab_count(a.columns),
    passes: scheme.passes,
    operands: proof_only(operands),
  }
}

// Multiplies one left block by all of its slab's right blocks, which are `spacing` apart.
fn Job.add_across(
  self,
  xs: Block,
  rights: [Block],
  spacing: Size,
  down: Size,
  slab: Size,
  patch: Patch,
  edit out: [Int],
) {
  proved require is_block(xs, @operands.xs, @left.format, down, slab)
    and is_slab(rights, spacing, @operands.ys, @right.format, slab)
  proved require @fits(patch, out.size)
    and patch.stride == @right.rows
    and down >= patch.down
    and slab >= patch.first_slab
  proved require @has_added(out, patch, slab, down, 0)
  claim @has_added(out, patch, slab, down + 1, 0)

  for across in 0..strip_count(@right.rows) {
    @add_blocks(xs, rights[across * spacing], down, across, slab, patch, edit out)
  }
}

// Adds what the left operand's strip `down` and the right one's strip `across` give in one slab.
inline fn Job.add_blocks(
  self,
  xs: Block,
  ys: Block,
  down: Size,
  across: Size,
  slab: Size,
  patch: Patch,
  edit out: [Int],
) {
  proved require is_block(xs, @operands.xs, @left.format, down, slab)
    and is_block(ys, @operands.ys, @right.format, across, slab)
  proved require @fits(patch, out.size) and patch.has_block(down, across, slab, @right.rows)
  proved require @has_added(out, patch, slab, down, across)
  claim @has_added(out, patch, slab, down, across + 1)

  proof blocks_meet(self, xs, ys, down, across, slab)
  corner = ((down - patch.down) * patch.stride + across - patch.across) * block_rows
  target = Target { stride: patch.stride, is_blank: slab == patch.first_slab }
  multiply_blocks(xs, Band { top: 0, rows: xs.rows }, ys, @passes, target, edit out[corner..])
  proof block_is_added(self, xs, ys, down, across, slab, patch, old out, out, corner)
}

// Makes a block in `scratch`, unless it's ready.
inline fn prepare_block(
  operand: any Operand,
  format: Format,
  strip: Size,
  slab: Size,
  edit scratch: Block,
) {
  proved require can_give(operand, format) and has_block(operand.entries(), format, strip, slab)
  claim operand.is_ready(format) or is_block(scratch, operand.entries(), format, strip, slab)

  if operand.ready(format) is none { operand.fill(format, strip, slab, edit scratch) }
}

// Lends the block that was prepared.
inline fn block_of(
  job: Job,
  operand: any Operand,
  format: Format,
  strip: Size,
  slab: Size,
  scratch: Block,
) -> read Block {
  proved require operand.is_ready(format)
    or is_block(scratch, operand.entries(), format, strip, slab)
  proved require slab < job.slabs == slabs_in(operand.entries(), format)
  claim is_block(result, operand.entries(), format, strip, slab)

  proof position_is(strip, slab, job.slabs)
  if operand.ready(format) is some(blocks) { blocks[strip * job.slabs + slab] } else { scratch }
}

// Returns a list of zeros, and the pieces that will go in it. One core clears the list while the
// others get on with the pieces.
inline fn with_pieces(
  size: Size,
  count: Size,
  piece: pure fn(Size) -> List<Int>,
) -> (List<Int>, List<List<Int>>) {
  if count == 0 { return (List.filled(size, 0), []) }

  var lists =
    parallel.filled_by(count + 1, i => if i == 0 { List.filled(size, 0) } else { piece(i - 1) })
  zeros = lists.remove(0)
  (zeros, lists)
}
