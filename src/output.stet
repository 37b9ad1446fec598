// Writes a run's files. The previews aren't given the artwork or the separator, so they can only
// come from the masks on disk.
import io
import parallel
import ./drafts { Drafts }
import ./film { Film }
import ./job { Ink, Job, Shirt }
import ./names
import ./picture { Band, Canvas, Picture }
import ./png_write { Chunk }
import ./press { Plan }
import ./preview
import ./separation { Separator }

pub type Trouble = not_empty | mask_changed(Text)

Trouble is Shown {
  fn text(self) -> LogLine {
    match self {
      :not_empty => "the output folder already has files in it"
      :mask_changed(name) => "{name} was changed while the previews were being made"
    }
  }
}

// A folder that was empty, and that no other run is writing to. A mask that was left from another
// plan would look like one more screen of this one.
pub type Output { folder: io.Folder, _lock: io.Lock }

pub fn Output.open(path: Path) -> Output {
  folder = io.Folder.open_or_create(path)
  lock = folder.lock()
  if not folder.list_names().is_empty() { fail Trouble.not_empty }
  Output { folder, _lock: lock }
}

const bands_at_once = 12

pub fn Output.save_masks(self, separator: Separator, take artwork: Picture) {
  require artwork.bands.size == artwork.canvas.band_count()

  // There's one whole file for each screen of the plan, and no other.
  claim never uses files except [Drafts.start, Drafts.add, Drafts.finish]
  claim Drafts.start.calls.size <= 1
  claim if succeeds { Drafts.finish returned _ }
  claim before Drafts.finish(drafts) {
    drafts.canvas == (old artwork).canvas
      and drafts.names.size == separator.plan.screen_count()
      and every screen, name in drafts.names {
        name == names.mask(separator.design.job, separator.plan, screen)
      }
  }

  // Each band of a screen's file is that screen's mask for the same band of the artwork.
  claim before Drafts.add(drafts, chunks) {
    (old artwork).bands.get(drafts.added) is some(band)
      and chunks == encode_masks(separator, (old artwork).canvas, band)
  }

  (job, plan, canvas) = (separator.design.job, separator.plan, artwork.canvas)
  files = List.filled_by(plan.screen_count(), screen => names.mask(job, plan, screen))
  var drafts = Drafts.start(@folder, files, canvas, :gray)
  while drafts.added < canvas.band_count() {
    bands = artwork.bands[drafts.added..].first_items(bands_at_once)
    for chunks in parallel.map(bands, band => encode_masks(separator, canvas, band)) {
      drafts.add(chunks)
    }
  }

  drafts.finish()
}

fn encode_masks(separator: Separator, canvas: Canvas, band: Band) -> List<Chunk> {
  claim result.size == separator.plan.screen_count()
  claim every screen, mask in separator.masks(band) { result[screen] == film.encode(canvas, mask) }

  separator.masks(band).map(mask => film.encode(canvas, mask))
}

pub fn Output.save_previews(self, job: Job, plan: Plan, canvas: Canvas) {
  // There's one whole file for each shirt, and no other.
  claim never uses files except [files.read, Drafts.start, Drafts.add, Drafts.finish]
  claim Drafts.start.calls.size <= 1
  claim if succeeds { Drafts.finish returned _ }
  claim before Drafts.finish(drafts) {
    drafts.canvas == canvas
      and drafts.names.size == job.shirts.size
      and every shirt, name in drafts.names { name == names.preview(job, shirt) }
  }

  // They're drawn with the plan's inks, from what's read from each screen's file.
  claim before encode_previews(shirts, inks, _, films, _, _) {
    shirts == job.shirts
      and inks == plan.inks.map(ink => job.inks[ink])
      and films.size == plan.screen_count()
      and every screen, own in films {
        any io.Folder.read(_, name, _) returned file {
          name == names.mask(job, plan, screen) and own.file == file
        }
      }
  }

  // Each band goes in its own place.
  claim before Drafts.add(drafts, chunks) {
    last encode_previews(first: first) returned bands and bands.get(drafts.added - first) == chunks
  }

  var films = @open_films(job, plan, canvas)
  inks = plan.inks.map(ink => job.inks[ink])
  files = List.filled_by(job.shirts.size, shirt => names.preview(job, shirt))
  var drafts = Drafts.start(@folder, files, canvas, :rgb)
  spec opened = films
  while drafts.added < canvas.band_count() {
    invariant films.size == opened.size and every screen, own in films {
      own.file == opened[screen].file and own.next == drafts.added
    }

    (first, count) = (copy drafts.added, min(bands_at_once, canvas.band_count() - drafts.added))
    read_bands(edit films, count)
    if films.find_where(own => own.is_damaged) is some(screen) {
      fail Trouble.mask_changed(names.mask(job, plan, screen))
    }

    for chunks in encode_previews(job.shirts, inks, canvas, films, first, count) {
      drafts.add(chunks)
    }
  }

  drafts.finish()
}

fn Output.open_films(self, job: Job, plan: Plan, canvas: Canvas) -> List<Film> {
  claim if succeeds {
    result.size == plan.screen_count() and every screen, own in result {
      own.next == 0 and any io.Folder.read(_, name, _) returned file {
        name == names.mask(job, plan, screen) and own.file == file
      }
    }
  }

  List.filled_by(plan.screen_count(), screen => {
    name = names.mask(job, plan, screen)
    Film.open(canvas, @folder.read(name)) else fail Trouble.mask_changed(name)
  })
}

fn read_bands(edit films: [Film], count: Size) {
  claim films.size == (old films).size and every screen, own in films {
    own.file == (old films)[screen].file
      and own.next == (old films)[screen].next + count
      and own.bands.size == count
  }

  films.parallel_each((_, edit own) => own.read_bands(count))
}

fn encode_previews(
  shirts: [Shirt],
  inks: [Ink],
  canvas: Canvas,
  films: [Film],
  first: Size,
  count: Size,
) -> List<List<Chunk>> {
  proved require every own in films {
    own.next == first + count and own.bands.size == count and not own.is_damaged
  }

  claim result.size == count
  claim every i, chunks in result {
    chunks == preview.encode(
      shirts,
      inks,
      films.map(own => own.bands[i][..]),
      canvas.width,
      canvas.width * canvas.rows_in(first + i),
    )
  }

  parallel.filled_by(count, i => {
    size = canvas.width * canvas.rows_in(first + i)
    preview.encode(shirts, inks, films.map(own => own.bands[i][..]), canvas.width, size)
  })
}

pub fn Output.save_report(self, report: Str) { @folder.save(names.report, report) }
