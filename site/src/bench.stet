// How the apple and its peel are moving.
import ./pose { Pose }
import ./studio

pub var off = 0.56

pub live pose = Pose(studio.peel, @off)
