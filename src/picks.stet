// A few of a list's links, picked so that similar lists mostly pick the same ones (MinHash).
//
// Each lane puts all the articles in a scrambled order of its own, and picks the link that comes
// first. So two lists agree in about as large a share of the lanes as they have links in common.

pub const lane_count = 16

// Each lane has the hash of the link that it picked, less the lane's own scrambling.
pub type Picks = [u32; lane_count]

const multiplier: u32 = 0x9e37_79b1
const inverse: u32 = 0x0e8b_2f51

// These differ in their top four bits, so the lanes seldom pick the same link.
const scramblers: Picks = [
  0x0000_0000, 0x2b5a_d4ce, 0x5851_f42d, 0x7f4a_7c15, 0x85eb_ca6b, 0xbf58_476d, 0xc2b2_ae35,
  0xe654_6b64, 0x1b87_3593, 0x3c6e_f372, 0x4cf5_ad43, 0x6a09_e667, 0x94d0_49bb, 0xa54f_f53a,
  0xd6e8_feb8, 0xff51_afd7,
]

pub inline fn of(links: [u32]) -> Picks {
  var least = [u32.max_value(); lane_count]
  for link in links {
    for lane in 0..lane_count {
      least[lane] = min(least[lane], ((link +% 1) *% multiplier) ^ scramblers[lane])
    }
  }

  least
}

// The link that the first lane picked. The list mustn't have been empty.
pub inline fn first_link(picked: Picks) -> u32 { (picked[0] *% inverse) -% 1 }
