// Writes a run's files. The previews aren't given the artwork or the separator, so they can only
// come from the masks on disk.
import io
import parallel
import ./deflate_format { Checksum }
import ./film { Film }
import ./job { Job }
import ./names
import ./picture { Canvas, Picture }
import ./png_read { ColorType }
import ./png_write { Chunk }
import ./press { Plan }
import ./preview
import ./separation { Separator }

pub type Trouble = not_empty | mask_changed(Text)

Trouble is Shown {
  fn text(self) -> LogLine {
    match self {
      :not_empty => "the output folder already has files in it"
      :mask_changed(name) => "{name} was changed while the previews were being made"
    }
  }
}

// A folder that was empty, and that no other run is writing to. A mask that was left from another
// plan would look like one more screen of this one.
pub type Output { folder: io.Folder, _lock: io.Lock }

pub fn Output.open(path: Path) -> Output {
  folder = io.Folder.open_or_create(path)
  lock = folder.lock()
  if not folder.list_names().is_empty() { fail Trouble.not_empty }
  Output { folder, _lock: lock }
}

pub fn Output.save_masks(self, job: Job, separator: Separator, take artwork: Picture) {
  plan = separator.plan
  files = List.filled_by(plan.screen_count(), screen => names.mask(job, plan, screen))
  @save_pngs(files, artwork.canvas, :gray, (first, count) => {
    parallel.map(artwork.bands[first..first + count], band => {
      separator.masks(band).map(mask => film.encode(artwork.canvas, mask))
    })
  })
}

pub fn Output.save_previews(self, job: Job, plan: Plan, canvas: Canvas) {
  var films = List.filled_by(plan.screen_count(), screen => {
    name = names.mask(job, plan, screen)
    Film.open(canvas, @folder.read(name)) else fail Trouble.mask_changed(name)
  })

  inks = plan.inks.map(ink => job.inks[ink])
  files = List.filled_by(job.shirts.size, shirt => names.preview(job, shirt))
  @save_pngs(files, canvas, :rgb, (first, count) => {
    films.parallel_each((screen, edit own) => {
      if not own.read_bands(first, count) {
        fail Trouble.mask_changed(names.mask(job, plan, screen))
      }
    })

    parallel.filled_by(count, i => {
      size = canvas.width * canvas.rows_in(first + i)
      preview.encode(job.shirts, inks, films.map(own => own.bands[i][..]), canvas.width, size)
    })
  })
}

const bands_at_once = 12

// Writes some pictures side by side, so that none is ever in memory whole. `encode` gives each
// picture's part of some bands. A file only gets its name once all of it is safely on disk.
inline fn Output.save_pngs<E>(
  self,
  file_names: [Text],
  canvas: Canvas,
  color_type: ColorType,
  encode: fn(Size, Size) -> List<List<Chunk>> fails E,
) {
  drafts = file_names.map(name => @folder.create_new("{name}.part", none))
  for draft in drafts { draft.add(png_write.start(canvas, color_type)) }

  var checksums = List.filled(drafts.size, Checksum {})
  for first in 0..canvas.band_count() by bands_at_once {
    for chunks in encode(first, min(bands_at_once, canvas.band_count() - first)) {
      for i, chunk in chunks {
        drafts[i].add(chunk.bytes)
        checksums[i] = checksums[i].then(chunk.checksum)
      }
    }
  }

  for i, draft in drafts { draft.add(png_write.end(checksums[i])) }
  for draft in drafts { draft.sync() }
  for name in file_names { @folder.rename("{name}.part", name, durable: false) }
  @folder.sync()
}

pub fn Output.save_report(self, report: Str) { @folder.save(names.report, report) }
