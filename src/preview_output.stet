// Writes each shirt's preview. They're drawn from the masks on disk, and only then compared with
// the artwork.
import io
import parallel
import ./design { Mismatch }
import ./job { Ink, Job, Shirt }
import ./likeness
import ./mask_file { MaskFile }
import ./names
import ./output { Output }
import ./part_files { PartFiles }
import ./picture { Picture }
import ./png_write { Chunk }
import ./press { Plan }
import ./preview
import ./saved_masks

// Returns each preview's mismatch with the artwork on its shirt.
pub fn save(out: Output, job: Job, plan: Plan, artwork: Picture) -> List<Mismatch> {
  require artwork.bands.size == artwork.canvas.band_count()

  // There's one whole file for each shirt, and no other.
  claim never uses files except [files.read, PartFiles.start, PartFiles.add, PartFiles.finish]
  claim PartFiles.start.calls.size <= 1
  claim if succeeds { PartFiles.finish returned _ }
  claim before PartFiles.finish(parts) {
    parts.canvas == artwork.canvas
      and parts.names.size == job.shirts.size
      and every shirt, name in parts.names { name == names.preview(job, shirt) }
  }

  // They're drawn with the plan's inks, from what's read from each screen's file.
  claim before encode_previews(shirts, inks, picture, masks, _, _) {
    shirts == job.shirts
      and picture == artwork
      and inks == plan.inks.map(ink => job.inks[ink])
      and masks.size == plan.screen_count()
      and every screen, own in masks {
        any io.Folder.read(_, name, _) returned file {
          name == names.mask(job, plan, screen) and own.file == file
        }
      }
  }

  // Each band goes in its own place.
  claim before PartFiles.add(parts, chunks) {
    last encode_previews(first: first) returned bands
      and bands.get(parts.added - first)?.chunks == chunks
  }

  canvas = artwork.canvas
  var masks = saved_masks.open(out, job, plan, canvas)
  var totals = List<Mismatch>.filled(job.shirts.size, 0)
  inks = plan.inks.map(ink => job.inks[ink])
  files = List.filled_by(job.shirts.size, shirt => names.preview(job, shirt))
  var parts = PartFiles.start(out.folder, files, canvas, :rgb)
  spec opened = masks
  parts.fill((first, count) => {
    invariant masks.size == opened.size
      and every screen, own in masks { own.file == opened[screen].file and own.next == first }

    saved_masks.read_bands(edit masks, count)
    encoded = encode_previews(job.shirts, inks, artwork, masks, first, count)
    spec drawn = encoded
    var bands = List<List<Chunk>>()
    for i, band in take encoded {
      invariant bands.size == i and every k, chunks in bands { chunks == drawn[k].chunks }

      for shirt, own in band.mismatches { totals[shirt] += own }
      bands.push(band.chunks)
    }

    bands
  })

  totals
}

// One band of each shirt's preview.
data PreviewBand { chunks: List<Chunk>, mismatches: List<Mismatch> }

fn encode_previews(
  shirts: [Shirt],
  inks: [Ink],
  artwork: Picture,
  masks: [MaskFile],
  first: Size,
  count: Size,
) -> List<PreviewBand> {
  proved require every own in masks {
    own.next == first + count and own.bands.size == count and not own.is_damaged
  }

  // What's written is drawn from the masks alone, and that same drawing is what's measured.
  claim result.size == count
  claim every i, band in result {
    size = artwork.canvas.width * artwork.canvas.rows_in(first + i)
    drawing = preview.draw(shirts, inks, masks.map(own => own.bands[i][..]), size)
    band.chunks == drawing.encode(artwork.canvas.width)
      and band.mismatches == likeness.mismatches(drawing, shirts, artwork.bands[first + i].pixels())
  }

  parallel.filled_by(count, i => {
    size = artwork.canvas.width * artwork.canvas.rows_in(first + i)
    drawing = preview.draw(shirts, inks, masks.map(own => own.bands[i][..]), size)
    PreviewBand {
      chunks: drawing.encode(artwork.canvas.width),
      mismatches: likeness.mismatches(drawing, shirts, artwork.bands[first + i].pixels()),
    }
  })
}
