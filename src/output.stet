// Writes a run's files. The films and the previews are drawn from the masks on disk, and only then
// are the previews compared with the artwork.
import io
import parallel
import ./choke { Choke }
import ./design { Mismatch }
import ./part_files { PartFiles }
import ./marks
import ./mask_file { MaskFile, MaskRows }
import ./film { Film, Screening }
import ./job { Ink, Job, Shirt }
import ./likeness
import ./names
import ./nearby { Distance }
import ./picture { Canvas, Picture }
import ./png_write { Chunk }
import ./press { Plan }
import ./preview
import ./separation { Mask, Separator }
import ./trap { Spread, Trap }

pub type Trouble = not_empty | mask_changed(Text)

Trouble is Shown {
  fn text(self) -> LogLine {
    match self {
      :not_empty => "the output folder already has files in it"
      :mask_changed(name) => "{name} was changed while the previews or films were being made"
    }
  }
}

// A folder that was empty, and that no other run is writing to. A mask that was left from another
// plan would look like one more screen of this one.
pub type Output { folder: io.Folder, _lock: io.Lock }

pub fn Output.open(path: Path) -> Output {
  folder = io.Folder.open_or_create(path)
  lock = folder.lock()
  if not folder.list_names().is_empty() { fail Trouble.not_empty }
  Output { folder, _lock: lock }
}

// Returns whether each mask has any ink.
pub fn Output.save_masks(
  self,
  separator: Separator,
  artwork: Picture,
  choke_by: Distance = 0,
  trap_by: Spread = 0,
) -> List<Bool> {
  require artwork.bands.size == artwork.canvas.band_count()

  // There's one whole file for each screen of the plan, and no other.
  claim never uses files except [PartFiles.start, PartFiles.add, PartFiles.finish]
  claim PartFiles.start.calls.size <= 1
  claim if succeeds { PartFiles.finish returned _ }
  claim before PartFiles.finish(parts) {
    parts.canvas == artwork.canvas
      and parts.names.size == separator.plan.screen_count()
      and every screen, name in parts.names {
        name == names.mask(separator.design.job, separator.plan, screen)
      }
  }

  // Each band of a screen's file is that screen's mask for the same band of the artwork.
  claim before PartFiles.add(parts, chunks) {
    asked = Trap { choke: Choke.new(separator, artwork, choke_by), distance: trap_by }
    chunks == encode_masks(asked, parts.added).chunks
  }

  (job, plan, canvas) = (separator.design.job, separator.plan, artwork.canvas)
  choke = Choke.new(separator, artwork, choke_by)
  trap = Trap { choke, distance: trap_by }
  files = List.filled_by(plan.screen_count(), screen => names.mask(job, plan, screen))
  var parts = PartFiles.start(@folder, files, canvas, :gray)
  var has_ink = List.filled(files.size, false)
  parts.fill((first, count) => {
    var bands = List<List<Chunk>>()
    for band in take parallel.filled_by(count, i => encode_masks(trap, first + i)) {
      for screen, own in band.has_ink { has_ink[screen] = has_ink[screen] or own }
      bands.push(band.chunks)
    }

    bands
  })

  has_ink
}

// One band of each screen's mask.
data MaskBand { chunks: List<Chunk>, has_ink: List<Bool> }

fn encode_masks(trap: Trap, band: Size) -> MaskBand {
  claim result.chunks.size == trap.choke.separator.plan.screen_count()
  claim every screen, mask in trap.masks(band) {
    result.chunks[screen] == mask_file.encode(trap.choke.artwork.canvas, mask)
  }

  (canvas, masks) = (trap.choke.artwork.canvas, trap.masks(band))
  MaskBand {
    chunks: masks.map(mask => mask_file.encode(canvas, mask)),
    has_ink: masks.map(is_inked),
  }
}

// This doesn't stop at the first ink, so that it can go in vector lanes.
simd fn is_inked(mask: Mask) -> Bool {
  var all: u8 = 0
  for coverage in mask { all |= coverage }
  all != 0
}

// Returns each preview's mismatch with the artwork on its shirt.
pub fn Output.save_previews(self, job: Job, plan: Plan, artwork: Picture) -> List<Mismatch> {
  require artwork.bands.size == artwork.canvas.band_count()

  // There's one whole file for each shirt, and no other.
  claim never uses files except [files.read, PartFiles.start, PartFiles.add, PartFiles.finish]
  claim PartFiles.start.calls.size <= 1
  claim if succeeds { PartFiles.finish returned _ }
  claim before PartFiles.finish(parts) {
    parts.canvas == artwork.canvas
      and parts.names.size == job.shirts.size
      and every shirt, name in parts.names { name == names.preview(job, shirt) }
  }

  // They're drawn with the plan's inks, from what's read from each screen's file.
  claim before encode_previews(shirts, inks, picture, masks, _, _) {
    shirts == job.shirts
      and picture == artwork
      and inks == plan.inks.map(ink => job.inks[ink])
      and masks.size == plan.screen_count()
      and every screen, own in masks {
        any io.Folder.read(_, name, _) returned file {
          name == names.mask(job, plan, screen) and own.file == file
        }
      }
  }

  // Each band goes in its own place.
  claim before PartFiles.add(parts, chunks) {
    last encode_previews(first: first) returned bands
      and bands.get(parts.added - first)?.chunks == chunks
  }

  canvas = artwork.canvas
  var masks = @open_masks(job, plan, canvas), totals = List<Mismatch>.filled(job.shirts.size, 0)
  inks = plan.inks.map(ink => job.inks[ink])
  files = List.filled_by(job.shirts.size, shirt => names.preview(job, shirt))
  var parts = PartFiles.start(@folder, files, canvas, :rgb)
  spec opened = masks
  parts.fill((first, count) => {
    invariant masks.size == opened.size
      and every screen, own in masks { own.file == opened[screen].file and own.next == first }

    read_bands(edit masks, count)
    encoded = encode_previews(job.shirts, inks, artwork, masks, first, count)
    spec drawn = encoded
    var bands = List<List<Chunk>>()
    for i, band in take encoded {
      invariant bands.size == i and every k, chunks in bands { chunks == drawn[k].chunks }

      for shirt, own in band.mismatches { totals[shirt] += own }
      bands.push(band.chunks)
    }

    bands
  })

  totals
}

fn Output.open_masks(self, job: Job, plan: Plan, canvas: Canvas) -> List<MaskFile> {
  claim if succeeds {
    result.size == plan.screen_count() and every screen, own in result {
      own.next == 0 and any io.Folder.read(_, name, _) returned file {
        name == names.mask(job, plan, screen) and own.file == file
      }
    }
  }

  List.filled_by(plan.screen_count(), screen => {
    name = names.mask(job, plan, screen)
    MaskFile.open(name, canvas, @folder.read(name)) else fail Trouble.mask_changed(name)
  })
}

fn read_bands(edit masks: [MaskFile], count: Size) {
  claim masks.size == (old masks).size and every screen, own in masks {
    own.file == (old masks)[screen].file
      and own.next == (old masks)[screen].next + count
      and own.bands.size == count
  }

  claim if succeeds {
    every own in masks { not own.is_damaged }
  }

  masks.parallel_each((_, edit own) => own.read_bands(count))
  for own in masks { check(own) }
}

// One band of each shirt's preview.
data PreviewBand { chunks: List<Chunk>, mismatches: List<Mismatch> }

fn encode_previews(
  shirts: [Shirt],
  inks: [Ink],
  artwork: Picture,
  masks: [MaskFile],
  first: Size,
  count: Size,
) -> List<PreviewBand> {
  proved require every own in masks {
    own.next == first + count and own.bands.size == count and not own.is_damaged
  }

  // What's written is drawn from the masks alone, and that same drawing is what's measured.
  claim result.size == count
  claim every i, band in result {
    size = artwork.canvas.width * artwork.canvas.rows_in(first + i)
    drawing = preview.draw(shirts, inks, masks.map(own => own.bands[i][..]), size)
    band.chunks == drawing.encode(artwork.canvas.width)
      and band.mismatches == likeness.mismatches(drawing, shirts, artwork.bands[first + i].pixels())
  }

  parallel.filled_by(count, i => {
    size = artwork.canvas.width * artwork.canvas.rows_in(first + i)
    drawing = preview.draw(shirts, inks, masks.map(own => own.bands[i][..]), size)
    PreviewBand {
      chunks: drawing.encode(artwork.canvas.width),
      mismatches: likeness.mismatches(drawing, shirts, artwork.bands[first + i].pixels()),
    }
  })
}

pub fn Output.save_films(self, job: Job, plan: Plan, screening: Screening) {
  // There's one whole file for each screen, and no other.
  claim never uses files except [files.read, PartFiles.start, PartFiles.add, PartFiles.finish]
  claim PartFiles.start.calls.size <= 1
  claim if succeeds { PartFiles.finish returned _ }
  claim before PartFiles.finish(parts) {
    parts.canvas == screening.sheet.canvas
      and parts.names.size == plan.screen_count()
      and every screen, name in parts.names { name == names.film(job, plan, screen) }
  }

  // They share one sheet and its crosses, and each is drawn from what's read from its mask's file.
  claim before encode_films(films, _, _, _) {
    films.size == plan.screen_count() and every screen, own in films {
      own.sheet == screening.sheet
        and own.marks
          == marks.crosses(screening.sheet)
            + marks.label(screening.sheet, names.film(job, plan, screen))
    }
  }

  claim before encode_films(_, masks, _, _) {
    masks.size == plan.screen_count() and every screen, own in masks {
      any io.Folder.read(_, name, _) returned file {
        name == names.mask(job, plan, screen) and own.source.file == file
      }
    }
  }

  // Each band goes in its own place.
  claim before PartFiles.add(parts, chunks) {
    last encode_films(first: first) returned bands and bands.get(parts.added - first) == chunks
  }

  Screening { sheet, lpi, angles } = screening
  files = List.filled_by(plan.screen_count(), screen => names.film(job, plan, screen))
  films = parallel.filled_by(files.size, screen => {
    Film.new(sheet, files[screen], lpi, angles.of_screen(screen))
  })

  canvas = sheet.canvas
  var masks = rows_of(@open_masks(job, plan, sheet.artwork))
  var parts = PartFiles.start(@folder, files, canvas, :gray, depth: 1)
  parts.fill((first, count) => {
    (top, _) = sheet.rows_above(first * canvas.band_height())
    (_, end) = sheet.rows_above((first + count) * canvas.band_height())
    move_rows(edit masks, top, end)
    encode_films(films, masks, first, count)
  })
}

fn rows_of(take files: List<MaskFile>) -> List<MaskRows> {
  claim result.size == (old files).size
    and every screen, own in result { own.source.file == (old files)[screen].file }

  var all = List<MaskRows>()
  for file in take files { all.push(MaskRows.new(file)) }
  all
}

fn move_rows(edit masks: [MaskRows], first: Size, end: Size) {
  claim masks.size == (old masks).size
    and every screen, own in masks { own.source.file == (old masks)[screen].source.file }

  masks.parallel_each((_, edit own) => own.move_to(first, end))
  for own in masks { check(own.source) }
}

// This comes after the masks are all read side by side, so that the first damaged one is named.
fn check(mask: MaskFile) {
  if mask.is_damaged { fail Trouble.mask_changed(mask.name) }
}

// Returns some bands, each with a chunk of every film.
fn encode_films(films: [Film], masks: [MaskRows], first: Size, count: Size) -> List<List<Chunk>> {
  claim result.size == count
  claim every i, chunks in result {
    chunks.size == films.size
      and every screen, own in films { chunks[screen] == own.encode(first + i, masks[screen]) }
  }

  parallel.filled_by(count, i => {
    List.filled_by(films.size, screen => films[screen].encode(first + i, masks[screen]))
  })
}

pub fn Output.save_report(self, report: Str) { @folder.save(names.report, report) }
