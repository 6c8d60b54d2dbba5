// All that someone has chosen. The peel is worked out from this, so any design makes a whole one.
import ./peel { Cutout }
import ./spelling { Message }
import ./spiral { Guide }
import ./variety { Variety }

pub data Design {
  message: Message = "I would peel you an apple every day of my life",
  variety: Variety = :scarlet,
  guides: List<Guide> = [],
  cutouts: List<Cutout> = [],
}
