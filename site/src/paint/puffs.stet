// Sparks that fly out from where a pair of cowlicks has canceled.
import browser
import math { tau }
import ../rules/viewpoint { Point }
import ./badges { color_of }
import ./shapes { Pen, circle, fill, polar }

// `age` runs from 0 to 1.
pub fn paint_puff(pen: Pen, center: Point, age: F64) {
  for spark in 0..12 {
    angle = tau * F64(spark) / 12.0
    circle(pen, center + polar(0.3 * age.sqrt(), angle), 0.035 * (1.0 - age))
    fill(pen, color_of(if spark % 2 == 0 { :whorl } else { :parting }))
  }
}
