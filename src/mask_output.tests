import system { FakeDisk }
import ./design { Design }
import ./picture { Band, Canvas }
import ./press { Plan }
import ./recipes { Detail }
import ./studio { cyan, job_on, red }

with Fs, Disk, FileInfo, FileControl = FakeDisk.new()

const on_white = job_on([0xffffff])

test "a mask has ink if any one of its bands does" {
  size = Canvas { width: 1 << 17, height: 3 }
  inked = each(0..=3)
  bands = List.filled_by(3, band => {
    var samples = List.filled(4 * size.width, u8(0))
    if band == inked { samples[400..404].copy_from([255, 0, 0, 1]) }
    Band.of(samples)
  })

  (design, plan) = (Design.new(on_white, bands), Plan { inks: [cyan, red], has_base: false })
  separator = Separator.new(design, plan, Detail { tints: 1, overprints: 1 })
  expect save(Output.open("out"), separator, Picture { canvas: size, bands }) == [false, inked < 3]
}
