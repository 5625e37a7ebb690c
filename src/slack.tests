import random
import ./generated
import ./lean { Way }
import ./packed { batch_size }
import ./samples
import ./slides { Placement, Unpacked }

test "no slide is further from the chord than the slack" (seed: u32, way: Way) {
  var rng = random.new(seed), unpacked = Unpacked.new()
  sheet = generated.any_job(edit rng, 1)
  placement = Placement.new(sheet.machine, sheet.spots[0], way)
  (spot, pivots) = (placement.spot, placement.turn_pivot - placement.tilt_pivot)
  radius = spot.xy().length()
  arm = vec3(radius + pivots.x.abs(), 0.0, spot.z + pivots.z).length()

  for batch in samples.parse(generated.any_path(edit rng, 900), sheet).batches {
    unpacked.load(batch)
    noses = List.filled_by(batch_size, at => unpacked.frames.at(at).nose(placement))
    for (steps, bounds) in [(255, across(batch)), (17, within(batch, 17))] {
      for at in 0..batch_size - 1 {
        from = at - at % steps
        on_chord = noses[from].mix(noses[from + steps], F64(at - from) / F64(steps))
        for n, bound in bounds {
          expect (noses[at] - on_chord).component(n).abs() <= bound.for_spot(radius, arm)
        }
      }
    }
  }
}
