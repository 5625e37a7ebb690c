import random
import ./generated
import ./job { Spot }
import ./lean { Way }
import ./packed { batch_size }
import ./samples
import ./slides { Placement, Unpacked }

fn expect_within_slack(batch: Batch, placement: Placement) {
  (spot, pivots) = (placement.spot, placement.turn_pivot - placement.tilt_pivot)
  radius = spot.xy().length()
  arm = vec3(radius + pivots.x.abs(), 0.0, spot.z + pivots.z).length()

  var unpacked = Unpacked.new()
  unpacked.load(batch)
  noses = List.filled_by(batch_size, at => unpacked.frames.at(at).nose(placement))
  for (steps, bounds) in [(255, across(batch)), (17, within(batch, 17))] {
    for at in 0..batch_size - 1 {
      from = at - at % steps
      on_chord = noses[from].mix(noses[from + steps], F64(at - from) / F64(steps))
      for n, bound in bounds {
        expect (noses[at] - on_chord).component(n).abs() <= bound.for_spot(radius, arm)
      }
    }
  }
}

test "no slide is further from the chord than the slack" (seed: u32, way: Way) {
  var rng = random.new(seed)
  sheet = generated.any_job(edit rng, 1)
  placement = Placement.new(sheet.machine, sheet.spots[0], way)
  for batch in samples.parse(generated.any_path(edit rng, 900), sheet).batches {
    expect_within_slack(batch, placement)
  }
}

test "no slide passes its slack when only a few things move, at any size" {
  set_time_limit(120s)
  var rng = random.new(1)
  for _ in 0..3000 {
    size = [0.001, 1.0, 100.0, 5000.0][rng.below(4)]
    converter = generated.any_arc(edit rng, size)
    for way in Way.all {
      spot = Spot { name: "any", offset: generated.sparse_point(edit rng, size) }
      expect_within_slack(converter.path.batches[0], Placement.new(converter.machine, spot, way))
    }
  }
}
