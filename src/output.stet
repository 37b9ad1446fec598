// Writes a run's files. Nothing here is given the artwork, or the masks that are in memory once
// they're saved, so a preview can only come from the masks on disk.
import io
import parallel
import ./film
import ./job { Job }
import ./names
import ./picture { Canvas }
import ./png_write
import ./press { Plan }
import ./preview { Screen }
import ./separation { Mask }

pub type Trouble = not_empty | mask_changed(Text)

Trouble is Shown {
  fn text(self) -> LogLine {
    match self {
      :not_empty => "the output folder already has files in it"
      :mask_changed(name) => "{name} was changed while the previews were being made"
    }
  }
}

// A folder that was empty, and that no other run is writing to. A mask that was left from another
// plan would look like one more screen of this one.
pub type Output { folder: io.Folder, _lock: io.Lock }

pub fn Output.open(path: Path) -> Output {
  folder = io.Folder.open_or_create(path)
  lock = folder.lock()
  if not folder.list_names().is_empty() { fail Trouble.not_empty }
  Output { folder, _lock: lock }
}

pub fn Output.save_masks(self, job: Job, plan: Plan, canvas: Canvas, take masks: List<Mask>) {
  for screen, file in parallel.map(masks, mask => film.encode(canvas, mask)) {
    @folder.save(names.mask(job, plan, screen), file)
  }
}

pub fn Output.save_previews(self, job: Job, plan: Plan, canvas: Canvas) {
  files = List.filled_by(plan.screen_count(), screen => @folder.read(names.mask(job, plan, screen)))
  screens = parallel.filled_by(files.size, screen => {
    mask = film.decode(canvas, files[screen])
      else fail Trouble.mask_changed(names.mask(job, plan, screen))
    Screen { ink: job.inks[plan.inks[screen]], mask }
  })

  previews = parallel.map(job.shirts, shirt => {
    png_write.encode_colors(
      canvas,
      preview.render(shirt.color, screens, canvas.width * canvas.height),
    )
  })

  for shirt, file in previews { @folder.save(names.preview(job, shirt), file) }
}

pub fn Output.save_report(self, report: Str) { @folder.save(names.report, report) }
