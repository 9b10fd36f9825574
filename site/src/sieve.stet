// A picture of a grade: a round sieve, full of granules of that size.
import ../../share/grades { Grade }

table granule_count(grade: Grade) -> Int {
  :fine   => 120
  :medium => 44
  :coarse => 14
}

// Turning by this many radians between granules spreads them evenly, as it does a sunflower's
// seeds.
const golden_angle = 2.39996

pub view Sieve(grade: Grade) {
  live count = granule_count(grade)
  live spacing = 42.0 / F64(@count + 3).sqrt()

  <svg class="sieve grade-{grade.name}" viewBox="-50 -50 100 100" aria-hidden="true">
    <circle class="rim" r="48"/>
    for i in 0..@count {
      (distance, angle) = (@spacing * (F64(i) + 0.5).sqrt(), F64(i) * golden_angle)
      <circle cx={distance * angle.cos()} cy={distance * angle.sin()} r={@spacing * 0.66}/>
    }
  </svg>
}
