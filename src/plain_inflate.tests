// The plain way to decompress a zlib stream, which the fast one has to agree with.
import cursor/low_bits { Reader }
import ./deflate_format { Span, distances, end_of_block, first_length_symbol, lengths, width_order }
import ./inflate { Damaged }

// Returns the stream's bytes, which have to number exactly `size`. Memory is taken only as they
// arrive, so a header that lies about the size costs nothing.
pub fn decompress(stream: [u8], size: Int) -> List<u8> {
  header = stream.be16(0) else fail Damaged {}
  (method, window, needs_dictionary) = ((header >> 8) & 15, header >> 12, (header & 32) != 0)
  if header % 31 != 0 or method != 8 or window > 7 or needs_dictionary { fail Damaged {} }

  var input = low_bits.reader(stream[2..]), out = List<u8>()
  read_blocks(edit input, edit out, size) catch _ { fail Damaged {} }
  stored_checksum = stream.be32(2 + input.position.ceil_div(8))
  if out.size != size or stored_checksum != checksum(out) { fail Damaged {} }
  out
}

fn read_blocks(edit input: Reader, edit out: List<u8>, size: Int) {
  loop {
    is_last = input.unsigned(1) == 1
    match input.unsigned(2) {
      0 => read_stored(edit input, edit out, size)
      1 => read_coded(edit input, edit out, size, fixed_decoders())
      2 => {
        decoders = read_decoders(edit input)
        read_coded(edit input, edit out, size, decoders)
      }
      else => fail Damaged {}
    }

    if is_last { return }
  }
}

fn read_stored(edit input: Reader, edit out: List<u8>, size: Int) {
  _ = input.align()
  length = input.unsigned(16)
  if input.unsigned(16) != 0xffff - length or length > size - out.size { fail Damaged {} }
  input.skip(8 * length)
  out.extend(input.bytes_read().last_items(length))
}

fn read_coded(edit input: Reader, edit out: List<u8>, size: Int, decoders: Decoders) {
  loop {
    symbol = decoders.literal.next(edit input)
    if symbol == end_of_block { return }

    if symbol < end_of_block {
      if out.size >= size { fail Damaged {} }
      out.push(u8(symbol))
      continue
    }

    length = read_number(edit input, lengths, symbol - first_length_symbol)
    distance_symbol = decoders.distance.next(edit input)
    distance = read_number(edit input, distances, distance_symbol)
    if distance > out.size or length > size - out.size { fail Damaged {} }

    // The copy may overlap itself, so each pass doubles what there is to copy from.
    from = out.size - distance
    var at = out.size
    out.grow_by(length, 0)
    while at < out.size {
      count = min(at - from, out.size - at)
      out.copy_items(from, at, count)
      at += count
    }
  }
}

fn read_number(edit input: Reader, spans: [Span], symbol: Int) -> Int {
  span = spans.get(symbol) else fail Damaged {}
  span.start + input.unsigned(span.extra_bits)
}

// A table with an entry for every way that the next bits can go. A width of 0 marks no code.
data Decoder { entries: List<Entry> }
data Entry { symbol: u16, width: u8 }
data Decoders { literal: Decoder, distance: Decoder }

fn Decoder.new(widths: [u8]) -> Decoder {
  codes = deflate_format.codes(widths) else fail Damaged {}
  var entries = List.filled(1 << Int(widths.max() else 0), Entry { symbol: 0, width: 0 })
  for symbol, width in widths {
    if width == 0 { continue }
    for at in codes[symbol]..entries.size by 1 << Int(width) {
      entries[at] = Entry { symbol: u16(symbol), width }
    }
  }

  Decoder { entries }
}

inline fn Decoder.next(self, edit input: Reader) -> Int {
  entry = @entries[Int(input.peek() & u64(@entries.size - 1))]
  if entry.width == 0 { fail Damaged {} }
  input.skip(entry.width)
  entry.symbol
}

fn fixed_decoders() -> Decoders {
  Decoders {
    literal: Decoder.new(deflate_format.fixed_literal_widths),
    distance: Decoder.new(deflate_format.fixed_distance_widths),
  }
}

// A block's own codes are given by their widths, which are themselves Huffman coded.
fn read_decoders(edit input: Reader) -> Decoders {
  literal_count = 257 + input.unsigned(5)
  count = literal_count + 1 + input.unsigned(5)
  var width_widths = [u8(0); 19]
  for i in 0..4 + input.unsigned(4) { width_widths[width_order[i]] = u8(input.unsigned(3)) }

  decoder = Decoder.new(width_widths)
  var widths = List<u8>()
  while widths.size < count {
    match decoder.next(edit input) {
      16 => {
        previous = widths.last() else fail Damaged {}
        widths.grow_by(3 + input.unsigned(2), previous)
      }
      17 => widths.grow_by(3 + input.unsigned(3), 0)
      18 => widths.grow_by(11 + input.unsigned(7), 0)
      width => widths.push(u8(width))
    }
  }

  if widths.size > count { fail Damaged {} }
  Decoders {
    literal: Decoder.new(widths[..literal_count]),
    distance: Decoder.new(widths[literal_count..]),
  }
}

// The Adler-32 checksum.
pub fn checksum(bytes: [u8]) -> u32 {
  var low = 1, high = 0
  for byte in bytes {
    low = (low + byte) % 65_521
    high = (high + low) % 65_521
  }

  u32(high * 65_536 + low)
}
