// Pictures that are written side by side, some bands at a time, so that none is ever in memory
// whole. A file only gets its name once all of it is safely on disk.
import io
import ./deflate_format { Checksum }
import ./picture { Canvas }
import ./png_read { ColorType }
import ./png_write { Chunk }

// `added` counts the bands that each picture has so far.
pub type PartFiles {
  folder: read io.Folder,
  pub readonly names: List<Text>,
  pub readonly canvas: Canvas,
  pub readonly added: Size = 0,
  files: List<io.File>,
  checksums: List<Checksum>,
}
  claim @files.size == @names.size and @checksums.size == @names.size
  claim every i, file in @files { file.name == @folder.name_of(part_name(@names[i])) }

fn part_name(name: Str) -> Text { "{name}.part" }

pub fn PartFiles.start(
  folder: io.Folder,
  take names: List<Text>,
  canvas: Canvas,
  color_type: ColorType,
  depth: u8 = 8,
) -> PartFiles {
  from folder
  claim if succeeds {
    result.names == old names and result.canvas == canvas and result.added == 0
  }

  files = names.map(name => folder.create_new(part_name(name), none))
  for file in files { file.add(png_write.start(canvas, color_type, depth)) }
  PartFiles { folder, checksums: List.filled(names.size, Checksum {}), names, canvas, files }
}

// Enough to keep the cores busy, and few enough to hold in memory.
pub const bands_at_once = 12

// Adds every band, and finishes. `encode` is given the first of some bands and their count, in
// order from the top, and returns each of those bands with a chunk of every picture.
pub inline fn PartFiles.fill<E>(edit self, encode: fn(Int, Size) -> List<List<Chunk>> fails E) {
  while @added < @canvas.band_count() {
    (first, count) = (copy @added, min(bands_at_once, @canvas.band_count() - @added))
    for i, chunks in encode(first, count) {
      invariant @added == first + i

      @add(chunks)
    }
  }

  @finish()
}

// `chunks` has the next band of each picture.
fn PartFiles.add(edit self, chunks: [Chunk]) {
  require chunks.size == @names.size
  claim @names == old @names and @canvas == old @canvas
  claim if succeeds { @added == old @added + 1 }

  // Each picture's file gets its own chunk, and nothing else.
  claim before io.File.add(file, bytes) {
    i = io.File.add.calls.size
    i < chunks.size and file.name == (old self).files[i].name and bytes == chunks[i].bytes
  }

  claim if succeeds { io.File.add.calls.size == chunks.size }

  for i, chunk in chunks {
    @files[i].add(chunk.bytes)
    @checksums[i] = @checksums[i].then(chunk.checksum)
  }

  @added += 1
}

fn PartFiles.finish(self) {
  proved require @added == @canvas.band_count()

  // Each picture's .part file gets that picture's name, and only after it's synced.
  claim before io.Folder.rename(_, from, to, _, _) {
    i = io.Folder.rename.calls.size
    i < @names.size
      and to == @names[i]
      and from == part_name(to)
      and any io.File.sync(file) returned _ { file.name == @files[i].name }
  }

  claim if succeeds { io.Folder.rename.calls.size == @names.size }

  // Nothing is left to write by then.
  claim before io.File.add(_, _) { io.File.sync never called }

  for i, file in @files { file.add(png_write.end(@checksums[i])) }
  for done, own in @files {
    invariant every i in 0..done {
      any io.File.sync(file) returned _ { file.name == @files[i].name }
    }

    own.sync()
  }

  for name in @names { @folder.rename(part_name(name), name, durable: false) }
  @folder.sync()
}
