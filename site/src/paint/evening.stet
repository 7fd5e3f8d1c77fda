// Everything that moves while the candle is lit.
import ../rules/drawing { Drawing }
import ./bed { paint_face }
import ./imps { Pose, paint_imp }
import ./pen { Pen, middle_of }
import ./routes { paint_march }

pub fn paint_evening(pen: Pen, drawing: Drawing, seconds: F64) {
  bed = drawing.room.plan.bed
  for route in drawing.routes { paint_march(pen, route, seconds) }
  paint_face(pen, bed, if drawing.lasts_until_dawn() { :happy } else { :worried })
  for i, imp in drawing.room.plan.imps {
    heading = F64(bed.top + bed.height / 2 - imp.hole.y).atan2(F64(bed.left - imp.hole.x))
    paint_imp(pen, imp.breed, Pose {
      at: middle_of(imp.hole),
      heading,
      stride: 2.5 * seconds + F64(i),
    })
  }
}
