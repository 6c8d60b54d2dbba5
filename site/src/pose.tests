import ./geometry { encloses }
import ./samples { guides_for }
import ./spiral { Width }

test "the peel is unbroken from the apple, through the air, to the table" (
  widths: [Width],
  step: u8,
) {
  peel = Peel([], guides_for(widths), [])
  pose = Pose(peel, F64(step) / 255.0)
  for across in [0.0, 1.0] {
    (knife, landing) = (Spot { rib: pose.knife, across }, Spot { rib: pose.landed, across })
    expect pose.at(peel, :air, knife).distance_to(pose.at(peel, :apple, knife)) < 1.0
    expect pose.at(peel, :air, landing).distance_to(pose.at(peel, :table, landing)) < 1.0
    expect pose.globe.facing(peel.ribbon.place_of(knife)) > 0.0
  }
}

test "what has landed stays in the picture" (widths: [Width], step: u8) {
  peel = Peel([], guides_for(widths), [])
  pose = Pose(peel, F64(step) / 255.0 * settled)
  for spot in peel.ribbon.border(0.0, pose.landed) {
    point = pose.at(peel, :table, spot)
    expect 0.0 < point.x < stage_size.x and 0.0 < point.y < stage_size.y
  }
}

test "the peel settles on its plan, beside the apple" (widths: [Width]) {
  peel = Peel([], guides_for(widths), [])
  (pose, apple) = (Pose(peel, settled), globe.rim())
  expect pose.landed == peel.ribbon.last_rib()
  for spot in peel.ribbon.border(0.0, pose.landed) {
    expect pose.at(peel, :table, spot).distance_to(pose.at(peel, :plan, spot)) < 1.0
    expect not encloses(apple, pose.at(peel, :table, spot))
  }
}

test "a lopsided peel keeps clear of the apple" {
  peel = Peel([], guides_for([153, 70]), [])
  (plan, apple) = (plan_for(peel), globe.rim())
  expect not peel.flat.outline.any(point => encloses(apple, plan.of(point)))
}
