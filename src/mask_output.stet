// Writes each screen's mask, with the choke and the trap.
import parallel
import ./choke { Choke }
import ./mask_file
import ./names
import ./nearby { Distance }
import ./output { Output }
import ./part_files { PartFiles }
import ./picture { Picture }
import ./png_write { Chunk }
import ./separation { Mask, Separator }
import ./trap { Spread, Trap }

// Returns whether each mask has any ink.
pub fn save(
  out: Output,
  separator: Separator,
  artwork: Picture,
  choke_by: Distance = 0,
  trap_by: Spread = 0,
) -> List<Bool> {
  require artwork.bands.size == artwork.canvas.band_count()

  // There's one whole file for each screen of the plan, and no other.
  claim never uses files except [PartFiles.start, PartFiles.add, PartFiles.finish]
  claim PartFiles.start.calls.size <= 1
  claim if succeeds { PartFiles.finish returned _ }
  claim before PartFiles.finish(parts) {
    parts.canvas == artwork.canvas
      and parts.names.size == separator.plan.screen_count()
      and every screen, name in parts.names {
        name == names.mask(separator.design.job, separator.plan, screen)
      }
  }

  // Each band of a screen's file is that screen's mask for the same band of the artwork.
  claim before PartFiles.add(parts, chunks) {
    asked = Trap { choke: Choke.new(separator, artwork, choke_by), distance: trap_by }
    chunks == encode_masks(asked, parts.added).chunks
  }

  (job, plan, canvas) = (separator.design.job, separator.plan, artwork.canvas)
  choke = Choke.new(separator, artwork, choke_by)
  trap = Trap { choke, distance: trap_by }
  files = List.filled_by(plan.screen_count(), screen => names.mask(job, plan, screen))
  var parts = PartFiles.start(out.folder, files, canvas, :gray)
  var has_ink = List.filled(files.size, false)
  parts.fill((first, count) => {
    var bands = List<List<Chunk>>()
    for band in take parallel.filled_by(count, i => encode_masks(trap, first + i)) {
      for screen, own in band.has_ink { has_ink[screen] = has_ink[screen] or own }
      bands.push(band.chunks)
    }

    bands
  })

  has_ink
}

// One band of each screen's mask.
data MaskBand { chunks: List<Chunk>, has_ink: List<Bool> }

fn encode_masks(trap: Trap, band: Size) -> MaskBand {
  claim result.chunks.size == trap.choke.separator.plan.screen_count()
  claim every screen, mask in trap.masks(band) {
    result.chunks[screen] == mask_file.encode(trap.choke.artwork.canvas, mask)
  }

  (canvas, masks) = (trap.choke.artwork.canvas, trap.masks(band))
  MaskBand {
    chunks: masks.map(mask => mask_file.encode(canvas, mask)),
    has_ink: masks.map(is_inked),
  }
}

// This doesn't stop at the first ink, so that it can go in vector lanes.
simd fn is_inked(mask: Mask) -> Bool {
  var all: u8 = 0
  for coverage in mask { all |= coverage }
  all != 0
}
