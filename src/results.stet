// Sums up each teacher's pupils, and holds back the results of groups that are too small.
import json { Json }
import ./progress { Progress }
import ./shares { Points, Share, parts_per_lesson }

pub const min_group_size = 10

// What one measured pupil adds to one teacher's result. Of their `open_lessons`, they had `parts`
// with that teacher, whose share of `change` is `points`.
pub data Contribution {
  change: Points,
  open_lessons: Size,
  parts: Int where it > 0,
  points: Points,
}

// `share` is a teacher's, from this pupil's progress.
pub fn Contribution.new(progress: Progress, share: Share) -> Contribution {
  lessons = progress.lessons
  Contribution {
    change: progress.change,
    open_lessons: lessons.had.size + lessons.absent_from.size + lessons.no_teacher,
    parts: share.parts,
    points: share.points,
  }
}

// A pupil counts toward the size of a group if they had at least a fifth of their open lessons with
// its teacher.
pub fn Contribution.counts(self) -> Bool {
  5 * i128(@parts) >= i128(@open_lessons) * parts_per_lesson
}

// `weighted_change` is the pupils' mean change, with each weighted by the lessons that they had
// with this teacher. `credited` is the total of the teacher's shares.
pub data Result is Json { weighted_change: Points, credited: Points }

// `mean` is `total / weights` hundredths, to the nearest one, and in a tie to the even one.
pub spec fn is_rounded(mean: Points, total: Int, weights: Int) -> Bool {
  opaque
  miss = 2 * (mean.units * weights - total)
  weights > 0 and -weights <= miss <= weights and (-weights < miss < weights or mean.units % 2 == 0)
}

// Returns none if too few of the group count to report it fairly. A result is from all of them.
pub fn of_group(group: [Contribution]) -> Result? {
  claim (result is none) == (group.count(pupil => pupil.counts()) < 10)
  claim if result is some(found) {
    found.credited.units == group.sum(pupil => pupil.points.units)
  }

  spec weights = group.sum(pupil => pupil.parts)
  spec total = group.sum(pupil => pupil.change.units * pupil.parts)
  claim if result is some(found) { is_rounded(found.weighted_change, total, weights) }

  // A teacher none of whose pupils fell back is never shown with a loss.
  claim if result is some(found) and group.all(pupil => pupil.change >= 0) {
    found.weighted_change >= 0
  }

  if group.count(pupil => pupil.counts()) < min_group_size { return none }

  weight = group.sum(pupil => i128(pupil.parts))
  weighted = group.sum(pupil => i128(pupil.change.units) * pupil.parts)
  mean = weighted.div_round(weight, :half_even) else panic("each pupil has some weight")
  Result { weighted_change: Points.units(Int(mean)), credited: group.sum(pupil => pupil.points) }
}
