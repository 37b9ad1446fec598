// Writes each screen's film, which is drawn from its mask on disk.
import io
import parallel
import ./film { Film, Screening }
import ./job { Job }
import ./marks
import ./mask_file { MaskRows }
import ./names
import ./output { Output }
import ./part_files { PartFiles }
import ./png_write { Chunk }
import ./press { Plan }
import ./saved_masks

pub fn save(out: Output, job: Job, plan: Plan, screening: Screening) {
  // There's one whole file for each screen, and no other.
  claim never uses files except [files.read, PartFiles.start, PartFiles.add, PartFiles.finish]
  claim PartFiles.start.calls.size <= 1
  claim if succeeds { PartFiles.finish returned _ }
  claim before PartFiles.finish(parts) {
    parts.canvas == screening.sheet.canvas
      and parts.names.size == plan.screen_count()
      and every screen, name in parts.names { name == names.film(job, plan, screen) }
  }

  // They share one sheet and its crosses, and each is drawn from what's read from its mask's file.
  claim before encode_films(films, _, _, _) {
    films.size == plan.screen_count() and every screen, own in films {
      own.sheet == screening.sheet
        and own.marks
          == marks.crosses(screening.sheet)
            + marks.label(screening.sheet, names.film(job, plan, screen))
    }
  }

  claim before encode_films(_, masks, _, _) {
    masks.size == plan.screen_count() and every screen, own in masks {
      any io.Folder.read(_, name, _) returned file {
        name == names.mask(job, plan, screen) and own.source.file == file
      }
    }
  }

  // Each band goes in its own place.
  claim before PartFiles.add(parts, chunks) {
    last encode_films(first: first) returned bands and bands.get(parts.added - first) == chunks
  }

  Screening { sheet, lpi, angles } = screening
  files = List.filled_by(plan.screen_count(), screen => names.film(job, plan, screen))
  films = parallel.filled_by(files.size, screen => {
    Film.new(sheet, files[screen], lpi, angles.of_screen(screen))
  })

  canvas = sheet.canvas
  var masks = saved_masks.rows_of(saved_masks.open(out, job, plan, sheet.artwork))
  var parts = PartFiles.start(out.folder, files, canvas, :gray, depth: 1)
  parts.fill((first, count) => {
    (top, _) = sheet.rows_above(first * canvas.band_height())
    (_, end) = sheet.rows_above((first + count) * canvas.band_height())
    saved_masks.move_rows(edit masks, top, end)
    encode_films(films, masks, first, count)
  })
}

// Returns some bands, each with a chunk of every film.
fn encode_films(films: [Film], masks: [MaskRows], first: Size, count: Size) -> List<List<Chunk>> {
  claim result.size == count
  claim every i, chunks in result {
    chunks.size == films.size
      and every screen, own in films { chunks[screen] == own.encode(first + i, masks[screen]) }
  }

  parallel.filled_by(count, i => {
    List.filled_by(films.size, screen => films[screen].encode(first + i, masks[screen]))
  })
}
