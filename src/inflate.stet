// Decompresses a zlib stream, as a PNG file holds its pixels in, a piece at a time.
import cursor/low_bits
import ./deflate_format { Checksum, max_distance, max_length, width_order }
import ./huffman_read {
  Decoder, end_kind, kind_of, literal_count, literals_of, no_step, number_kind, number_of, width_of,
}

pub data Damaged {}

// Some of the stream's bytes. The buffer also has those before them, which they may be copied from.
pub type Piece { buffer: List<u8> = [], start: Size = 0, end: Size = 0 }

pub fn Piece.new() -> Piece { Piece {} }
pub fn Piece.bytes(self) -> edit [u8] { @buffer[@start..@end] }

type Block = between | stored(left: Size) | coded | finished

// `position` counts bits. `recent` has the last bytes that were decoded, of which the last `unread`
// haven't been asked for yet.
pub type Inflater {
  position: Size = 16,
  block: Block = :between,
  is_last_block: Bool = false,
  literals: Box<Decoder<2048>> = Box.of(Decoder { steps: [no_step; 2048] }),
  distances: Box<Decoder<512>> = Box.of(Decoder { steps: [no_step; 512] }),
  recent: List<u8> = [],
  unread: Size = 0,
  checksum: Checksum = Checksum {},
}

// Each later call has to be given the same stream.
pub fn Inflater.new(stream: [u8]) -> Inflater {
  header = stream.be16(0) else fail Damaged {}
  (method, window, needs_dictionary) = ((header >> 8) & 15, header >> 12, (header & 32) != 0)
  if header % 31 != 0 or method != 8 or window > 7 or needs_dictionary { fail Damaged {} }
  Inflater {}
}

// The last step may run this far past what was asked for, since it copies whole words.
const overrun = max_length + 64

// Puts the next `size` bytes in a piece. Memory is taken only as they arrive, so a header that lies
// about the size costs nothing.
pub fn Inflater.read(edit self, stream: [u8], size: Size, edit piece: Piece) {
  var filled = @recent.size
  (piece.start, piece.end) = (filled - @unread, filled - @unread)
  piece.buffer.grow_to(filled + overrun, 0)
  piece.buffer[..filled].copy_from(@recent)
  while filled - piece.start < size {
    goal = filled + min(size - (filled - piece.start), 1 << 20)
    piece.buffer.grow_to(goal + overrun, 0)
    filled = @decode(stream, edit piece.buffer, filled, goal)
    if filled < goal { fail Damaged {} }
  }

  piece.end = piece.start + size
  @unread = filled - piece.end
  @recent.clear()
  @recent.extend(piece.buffer[..filled].last_items(max_distance))
  @checksum = @checksum.then(Checksum.of(piece.bytes()))
}

// Fails unless the stream ends here, with the right checksum.
pub fn Inflater.finish(edit self, stream: [u8]) {
  var buffer = List.filled(1 + overrun, u8(0))
  if @unread > 0 or @decode(stream, edit buffer, 0, 1) > 0 { fail Damaged {} }
  if stream.be32(@position.ceil_div(8)) != @checksum.value() { fail Damaged {} }
}

// Fills `out` from `start` until it reaches `goal` or the stream ends, and returns how far it got.
fn Inflater.decode(edit self, stream: [u8], edit out: [u8], start: Size, goal: Size) -> Size {
  var filled = start
  while filled < goal {
    match @block {
      :finished => break
      :between => @block = if @is_last_block { :finished } else { @begin_block(stream) }
      :stored(left) => {
        count = min(left, goal - filled)
        bytes = stream.slice(@position / 8, @position / 8 + count) else fail Damaged {}
        out[filled..filled + count].copy_from(bytes)
        (filled, @position) = (filled + count, @position + 8 * count)
        @block = if count == left { :between } else { :stored(left - count) }
      }
      :coded => {
        progress =
          read_coded(stream, @position, @literals.value, @distances.value, edit out, filled, goal)
        (filled, @position) = (progress.filled, progress.position)
        if progress.has_ended { @block = :between }
      }
    }

    // Bits past the end are read as zeros, and it's noticed here.
    if @position > 8 * stream.size { fail Damaged {} }
  }

  filled
}

fn Inflater.bits(edit self, stream: [u8], count: Int) -> Int {
  @position += count
  Int(low_bits.peek_at(stream, @position - count) & ((u64(1) << count) - 1))
}

fn Inflater.begin_block(edit self, stream: [u8]) -> Block {
  @is_last_block = @bits(stream, 1) == 1
  match @bits(stream, 2) {
    0 => {
      @position = @position.round_up(8)
      length = @bits(stream, 16)
      if @bits(stream, 16) != 0xffff - length { fail Damaged {} }
      return :stored(length)
    }
    1 => @load(deflate_format.fixed_literal_widths, deflate_format.fixed_distance_widths)
    2 => {
      (widths, literals) = @read_widths(stream)
      @load(widths[..literals], widths[literals..])
    }
    else => fail Damaged {}
  }

  :coded
}

fn Inflater.load(edit self, literal_widths: [u8], distance_widths: [u8]) {
  if not @literals.value.load(:literals, literal_widths) { fail Damaged {} }
  if not @distances.value.load(:distances, distance_widths) { fail Damaged {} }
  @literals.value.join_literals()
}

// A block's own codes are given by their widths, which are themselves Huffman coded. This returns
// them, and how many are for literals and lengths.
fn Inflater.read_widths(edit self, stream: [u8]) -> (List<u8>, Size) {
  literals = 257 + @bits(stream, 5)
  count = literals + 1 + @bits(stream, 5)
  var width_widths = [u8(0); 19], decoder = Decoder { steps: [no_step; 128] }
  for i in 0..4 + @bits(stream, 4) { width_widths[width_order[i]] = u8(@bits(stream, 3)) }
  if not decoder.load(:widths, width_widths) { fail Damaged {} }

  var widths = List<u8>()
  while widths.size < count {
    step = decoder.next(low_bits.peek_at(stream, @position))
    if step == no_step { fail Damaged {} }
    @position += width_of(step)
    match number_of(step, 0) {
      16 => {
        previous = widths.last() else fail Damaged {}
        widths.grow_by(3 + @bits(stream, 2), previous)
      }
      17 => widths.grow_by(3 + @bits(stream, 3), 0)
      18 => widths.grow_by(11 + @bits(stream, 7), 0)
      width => widths.push(u8(width))
    }
  }

  if widths.size > count { fail Damaged {} }
  (widths, literals)
}

data Progress { position: Size, filled: Size, has_ended: Bool }

simd fn read_coded(
  stream: [u8],
  position: Size,
  literals: Decoder<2048>,
  distances: Decoder<512>,
  edit out: [u8],
  start: Size,
  goal: Size,
) -> Progress {
  require goal + overrun <= out.size

  var next = position / 8, bits: u64 = 0, count = 0, at = start, has_ended = false
  low_bits.refill_padded(stream, edit next, edit bits, edit count)
  skip(position % 8, edit bits, edit count)

  // A refill leaves 56 bits, and a length and a distance take at most 48. The 8 or more that are
  // counted are followed by the stream's own, so the next step is looked up while it refills.
  low_bits.refill_padded(stream, edit next, edit bits, edit count)
  var step = literals.next(bits)
  while at < goal {
    if literal_count(step) > 0 {
      out.store_le32(at, literals_of(step))
      at += literal_count(step)
      skip(width_of(step), edit bits, edit count)
    } else if kind_of(step) == number_kind {
      length = number_of(step, bits)
      skip(width_of(step), edit bits, edit count)
      step = distances.next(bits)
      distance = number_of(step, bits)
      if step == no_step or distance > at { fail Damaged {} }
      skip(width_of(step), edit bits, edit count)
      repeat(edit out, at, distance, length)
      at += length
    } else if kind_of(step) == end_kind {
      skip(width_of(step), edit bits, edit count)
      has_ended = true
      break
    } else {
      fail Damaged {}
    }

    step = literals.next(bits)
    low_bits.refill_padded(stream, edit next, edit bits, edit count)
  }

  Progress { position: 8 * next - count, filled: at, has_ended }
}

inline fn skip(width: Int, edit bits: u64, edit count: Int) {
  bits >>= width
  count -= width
}

// Copies from `distance` back, and may write up to 64 bytes more than the length.
inline fn repeat(edit out: [u8], at: Size, distance: Size, length: Size) {
  out.copy16(at - distance, at)
  if length <= min(distance, 16) { return }

  if distance >= 32 {
    for done in 0..length by 32 { out.copy32(at - distance + done, at + done) }
  } else if distance == 1 or distance == 4 {
    word = if distance == 1 { u32(out[at - 1]) * 0x0101_0101 } else { out.load_le32(at - 4) }
    for done in 0..length by 64 {
      edit row = out[at + done..at + done + 64]
      for k in 0..8 { row.store_le64(8 * k, u64(word) * 0x1_0000_0001) }
    }
  } else {
    // The copy overlaps itself, so each pass doubles what there is to copy from.
    var done = distance
    out.copy32(at - distance, at)
    while done < length {
      out.copy_items(at - distance, at + done, min(done + distance, length - done))
      done += done + distance
    }
  }
}
