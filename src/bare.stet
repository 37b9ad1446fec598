// Bare shirt is wherever no screen would print without the choke and the trap.
import ./picture { Pixel }
import ./separation { Mask, Separator }

pub spec fn is_bare(separator: Separator, pixel: Pixel) -> Bool {
  every screen in 0..separator.plan.screen_count() { separator.coverage(screen, pixel) == 0 }
}

// Says which of some pixels are bare, given the separator's masks of them.
pub simd fn pixels(masks: [Mask]) -> List<Bool> {
  require masks.size > 0, every mask in masks { mask.size == masks[0].size }
  claim result.size == masks[0].size
  claim every i, own in result {
    own == every mask in masks { mask[i] == 0 }
  }

  var all = List.filled(masks[0].size, true)
  for mask in masks {
    for i in 0..all.size { all[i] = all[i] and mask[i] == 0 }
  }

  all
}
