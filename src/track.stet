// The middle line of a pair, from one pin to the next, as the diagram draws it.
import math { pi }
import vectors { vec2 }
import ./drawing { Spot }

const bend_pieces = 8

// Where a pair meets a stitch. It leaves `distance` from the pin in the direction `angle`, and
// `offset` clockwise of that. By `reach` from the pin it has turned to `onward`, where the file
// sends it.
pub data Mouth { pin: Spot, angle: F64, onward: F64, distance: F64, offset: F64, reach: F64 }

pub fn direction(angle: F64) -> Spot { vec2(angle.cos(), angle.sin()) }

// The pairs of a pin all spiral outward at the same rate, so they keep their order round it.
pub fn Mouth.outward(self) -> List<Spot> {
  List.filled_by(bend_pieces + 1, i => {
    share = F64(i) / F64(bend_pieces)
    turned = (1.0 - (pi * share).cos()) / 2.0
    out = direction(@angle + (@onward - @angle) * turned)
    @pin
      + out * (@distance + (@reach - @distance) * share)
      + out.perpendicular() * (@offset * (1.0 - turned))
  })
}

// Straight pieces, and how far along the track each corner is.
pub type Track { corners: List<Spot>, pub readonly distances: List<F64> }

pub fn Track.new(take corners: List<Spot>) -> Track {
  var distances: List<F64> = [0.0]
  for i in 1..corners.size {
    distances.push(distances[i - 1] + (corners[i] - corners[i - 1]).length())
  }

  Track { corners, distances }
}

pub fn Track.length(self) -> F64 { @distances[@distances.size - 1] }

// Beyond its ends, a track goes straight on.
pub fn Track.at(self, distance: F64) -> Spot {
  i = @distances.partition_point(each => each < distance).clamp(1, @corners.size - 1)
  @corners[i - 1].mix(
    @corners[i],
    (distance - @distances[i - 1]) / (@distances[i] - @distances[i - 1]),
  )
}

// Which way it goes, over a stretch that's `span` long, which rounds its corners.
pub fn Track.heading(self, distance: F64, span: F64) -> Spot {
  (@at(distance + span / 2.0) - @at(distance - span / 2.0)).normalize_or_zero()
}
