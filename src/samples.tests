// Cloths, marks and a camera that the tests of several modules start from.
import random
import ./appraisal { Mark }
import ./cause { Kind }
import ./cloth { Cloth }
import ./flaw { Flaw }
import ./grid { Area, Spot }
import ./history
import ./lot { Lot }
import ./seller { Seller }
import ./tweeds { Tweed }
import ./zoom { Camera, Zoom }

pub const herringbone = Tweed { pattern: :herringbone, colors: :moorland }

// She wants £120 for a cloth that she takes to be sound.
pub const keen_seller = Seller { mood: :keen, share: 60 }

// This runs through the middle of the cloth, where the cursor starts.
pub const misthreading = Flaw.misthreading(72, 2)

pub const darn =
  Flaw.darn(Area { first: Spot { pick: 20, end: 20 }, last: Spot { pick: 29, end: 29 } })

pub fn herringbone_lot(flaws: [Flaw]) -> Lot {
  var cloth = Cloth(herringbone.draft())
  for flaw in flaws { expect cloth.suffer(flaw) }
  Lot(herringbone, cloth, keen_seller)
}

// A cloth with `count` flaws, which are always the same for a seed.
pub fn aged(tweed: Tweed, count: Size, seed: u32) -> Cloth {
  var rng = random.new(seed)
  history.secondhand(tweed.draft(), count, edit rng)
}

pub fn mark(pick: Int, end: Int, kind: Kind) -> Mark { Mark { spot: Spot { pick, end }, kind } }

// This counts pixels from the cloth's top left corner. It needs no size, since `picture.pixel` and
// `Camera.locate` don't stop at a window's edges.
pub fn corner_camera(zoom: Zoom) -> Camera { Camera { zoom, left: 0, top: 0, width: 0, height: 0 } }
