// All the tremors of one region share a rate, so together they act as a single wobble. This works
// out that wobble for the pictures and the advice. It has no say in whether the giant stirs.
import math { tau }
import ./night { plain_force }
import ./tremor { Region, Tremor }

// `size` is measured in plain steps. `phase` is how far through its wobble the region is, from 0 up
// to 1. A step adds to it at 0, and takes away from it at a half.
pub data Ringing { size: F64 = 0.0, phase: F64 = 0.0 }

pub fn Ringing.new(tremors: [Tremor], region: Region, time: Int) -> Ringing {
  var swing = 0.0, speed = 0.0
  for tremor in tremors {
    if tremor.region != region { continue }
    size = F64(tremor.strength(time)) / F64(plain_force)
    if size == 0.0 { continue }
    angle = tau * F64(time - tremor.at) / F64(region.wobble)
    swing += size * angle.sin()
    speed += size * angle.cos()
  }

  Ringing { size: swing.hypot(speed), phase: (swing.atan2(speed) / tau).floor_mod(1.0) }
}

// How far the region is pushed down.
pub fn Ringing.swing(self) -> F64 { @size * (tau * @phase).sin() }
