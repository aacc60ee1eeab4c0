// Drawings for the other modules' tests.
import ./drawing { Drawing }
import ./reader

const vase: [u8] = embed "../examples/vase.txt"
const bowl: [u8] = embed "../examples/bowl.txt"
const mug: [u8] = embed "../examples/mug.txt"

pub type Sample = vase | bowl | mug | plate | goblet | tube

pub fn Sample.drawing(self) -> Drawing {
  reader.read(match self {
    :vase => vase.utf8_lossy()
    :bowl => bowl.utf8_lossy()
    :mug => mug.utf8_lossy()
    :plate => "wall 6\nshrink 11\n0 70\n5 70 corner\n14 100\n26 115 corner\n30 140"
    :goblet => "wall 4\nshrink 12\nfloor 60\n0 35\n12 8\n45 3\n70 25\n130 42"
    :tube => "wall 5\nshrink 0\nfoot 0\n0 50\n105 50"
  })
}
