// The untaught report: each stretch, with the pupils who had it.
part of report

// A pupil can have the very same stretch twice, by missing a day's first and third lessons.
// `repeat` tells those apart, and is 0 for the first.
pub data StretchLine { stretch: Flat<Stretch>, repeat: Int = 0, pupil_ids: List<Int> }
pub StretchLine is Json { skip repeat }

spec fn had_stretch(pupil: Pupil, span: Span, stretch: Stretch, repeat: Int) -> Bool {
  opaque
  0 <= repeat < stretches_of(pupil, span).count_of(stretch)
}

spec fn ids_with(pupils: [Pupil], span: Span, stretch: Stretch, repeat: Int) -> [Int] {
  pupils.filter(pupil => had_stretch(pupil, span, stretch, repeat)).map(pupil => pupil.id)
}

// Everyday colds would bury the staffing gaps, so `absent` stretches have to be asked for.
fn is_shown(stretch: Stretch, asked: Reason?) -> Bool {
  claim result == (stretch.reason == asked or (asked is none and stretch.reason != :absent))

  if asked is some(reason) { stretch.reason == reason } else { stretch.reason != :absent }
}

// Pupils who had the very same stretch share a line. The earliest comes first.
pub fn by_stretch(pupils: [Pupil], span: Span, asked: Reason? = none) -> List<StretchLine> {
  // There's one line for each stretch that's shown and that any pupil had, and no other.
  claim result.all_distinct(line => (line.stretch.value, line.repeat))
  claim every stretch: Stretch {
    every repeat: Int {
      result.any(line => line.stretch.value == stretch and line.repeat == repeat)
        == (is_shown(stretch, asked) and ids_with(pupils, span, stretch, repeat).size > 0)
    }
  }

  // It lists just the pupils who had it.
  claim every line in result {
    line.pupil_ids == ids_with(pupils, span, line.stretch.value, line.repeat)
  }

  lines = group_by_stretch(pupils, span, asked).map(((stretch, repeat), pupil_ids) => StretchLine {
    stretch: Flat(stretch),
    repeat,
    pupil_ids,
  })

  lines.sorted_by(line => line.stretch.value.first_day)
}

// The lines of `by_stretch` that are in one of these classes, in the same order.
pub fn by_stretch_in(
  class_ids: Set<Int>,
  pupils: [Pupil],
  span: Span,
  asked: Reason?,
) -> List<StretchLine> {
  claim result == by_stretch(pupils, span, asked).filter(line => {
    any id in class_ids { line.stretch.value.class_id == id }
  })

  // No line is of another class, or of none.
  claim every line in result {
    line.stretch.value.class_id is some(id) and class_ids.has(id)
  }

  var lines = by_stretch(pupils, span, asked)
  lines.retain(line => line.stretch.value.class_id is some(id) and class_ids.has(id))
  lines
}

// The pupils' ids for each stretch and repeat.
type Affected = Map<(Stretch, Int), List<Int>>

spec fn ids_in(affected: Affected, key: (Stretch, Int)) -> [Int] {
  if affected.get(key) is some(ids) { ids } else { [] }
}

fn group_by_stretch(pupils: [Pupil], span: Span, asked: Reason?) -> Affected {
  claim every key: (Stretch, Int) {
    ids_in(result, key)
      == if is_shown(key.0, asked) { ids_with(pupils, span, key.0, key.1) } else { [] }
  }

  claim every _, ids in result { ids.size > 0 }

  var affected = Affected()
  for at, pupil in pupils {
    invariant every key: (Stretch, Int) {
      ids_in(affected, key)
        == if is_shown(key.0, asked) { ids_with(pupils[..at], span, key.0, key.1) } else { [] }
    }

    invariant every _, ids in affected { ids.size > 0 }

    shown = stretches_of(pupil, span).filter(stretch => is_shown(stretch, asked))
    add_to_each(edit affected, number_repeats(shown), pupil.id)
  }

  affected
}

fn add_to_each(edit affected: Affected, keys: Set<(Stretch, Int)>, id: Int) {
  proved require every _, ids in affected { ids.size > 0 }
  claim every _, ids in affected { ids.size > 0 }
  claim every key: (Stretch, Int) {
    ids_in(affected, key)
      == if keys.has(key) { ids_in(old affected, key) + [id] } else { ids_in(old affected, key) }
  }

  for key in keys {
    invariant every other: (Stretch, Int) {
      ids_in(affected, other)
        == if keys.has(other) and not _rest.has(other) {
          ids_in(old affected, other) + [id]
        } else {
          ids_in(old affected, other)
        }
    }

    affected.get_or_insert(key, []).push(id)
  }
}

// Pairs each stretch with how often it has come before.
fn number_repeats(stretches: [Stretch]) -> Set<(Stretch, Int)> {
  claim every key: (Stretch, Int) { result.has(key) == (0 <= key.1 < stretches.count_of(key.0)) }

  var keys = Set<(Stretch, Int)>()
  for at, stretch in stretches {
    invariant every key: (Stretch, Int) {
      keys.has(key) == (0 <= key.1 < stretches[..at].count_of(key.0))
    }

    var repeat = 0
    while keys.has((stretch, repeat)) {
      invariant 0 <= repeat <= stretches[..at].count_of(stretch)

      repeat += 1
    }

    keys.add((stretch, repeat))
  }

  keys
}
