// Writes a run's files. The previews aren't given the artwork or the separator, so they can only
// come from the masks on disk.
import io
import parallel
import ./drafts { Drafts }
import ./film { Film }
import ./job { Job }
import ./names
import ./picture { Band, Canvas, Picture }
import ./png_write { Chunk }
import ./press { Plan }
import ./preview
import ./separation { Separator }

pub type Trouble = not_empty | mask_changed(Text)

Trouble is Shown {
  fn text(self) -> LogLine {
    match self {
      :not_empty => "the output folder already has files in it"
      :mask_changed(name) => "{name} was changed while the previews were being made"
    }
  }
}

// A folder that was empty, and that no other run is writing to. A mask that was left from another
// plan would look like one more screen of this one.
pub type Output { folder: io.Folder, _lock: io.Lock }

pub fn Output.open(path: Path) -> Output {
  folder = io.Folder.open_or_create(path)
  lock = folder.lock()
  if not folder.list_names().is_empty() { fail Trouble.not_empty }
  Output { folder, _lock: lock }
}

const bands_at_once = 12

pub fn Output.save_masks(self, separator: Separator, take artwork: Picture) {
  require artwork.bands.size == artwork.canvas.band_count()

  // There's one whole file for each screen of the plan, and no other.
  claim never uses files except [Drafts.start, Drafts.add, Drafts.finish]
  claim Drafts.start.calls.size <= 1
  claim if succeeds { Drafts.finish returned _ }
  claim before Drafts.finish(drafts) {
    drafts.canvas == (old artwork).canvas
      and drafts.names.size == separator.plan.screen_count()
      and every screen, name in drafts.names {
        name == names.mask(separator.design.job, separator.plan, screen)
      }
  }

  // Each band of a screen's file is that screen's mask for the same band of the artwork.
  claim before Drafts.add(drafts, chunks) {
    (old artwork).bands.get(drafts.added) is some(band)
      and chunks == encode_masks(separator, (old artwork).canvas, band)
  }

  (job, plan, canvas) = (separator.design.job, separator.plan, artwork.canvas)
  files = List.filled_by(plan.screen_count(), screen => names.mask(job, plan, screen))
  var drafts = Drafts.start(@folder, files, canvas, :gray)
  while drafts.added < canvas.band_count() {
    bands = artwork.bands[drafts.added..].first_items(bands_at_once)
    for chunks in parallel.map(bands, band => encode_masks(separator, canvas, band)) {
      drafts.add(chunks)
    }
  }

  drafts.finish()
}

fn encode_masks(separator: Separator, canvas: Canvas, band: Band) -> List<Chunk> {
  claim result.size == separator.plan.screen_count()
  claim every screen, mask in separator.masks(band) { result[screen] == film.encode(canvas, mask) }

  separator.masks(band).map(mask => film.encode(canvas, mask))
}

pub fn Output.save_previews(self, job: Job, plan: Plan, canvas: Canvas) {
  var films = List.filled_by(plan.screen_count(), screen => {
    name = names.mask(job, plan, screen)
    Film.open(canvas, @folder.read(name)) else fail Trouble.mask_changed(name)
  })

  inks = plan.inks.map(ink => job.inks[ink])
  files = List.filled_by(job.shirts.size, shirt => names.preview(job, shirt))
  var drafts = Drafts.start(@folder, files, canvas, :rgb)
  while drafts.added < canvas.band_count() {
    (first, count) = (copy drafts.added, min(bands_at_once, canvas.band_count() - drafts.added))
    films.parallel_each((screen, edit own) => {
      if not own.read_bands(first, count) {
        fail Trouble.mask_changed(names.mask(job, plan, screen))
      }
    })

    bands = parallel.filled_by(count, i => {
      size = canvas.width * canvas.rows_in(first + i)
      preview.encode(job.shirts, inks, films.map(own => own.bands[i][..]), canvas.width, size)
    })

    for chunks in bands { drafts.add(chunks) }
  }

  drafts.finish()
}

pub fn Output.save_report(self, report: Str) { @folder.save(names.report, report) }
