// A simple model of recognition. The witness remembers each face only as the direction in which it
// departs from the crowd's average, with each feature measured against the crowd's spread.
import ./crowd { Crowd, average_of, spread }
import ./face { Face, Feature }

pub type Witness { average: Face, spreads: List<F64>, memories: List<List<F64>> }

// `likeness` is the cosine between two directions, from 1 for the same way to -1 for the opposite.
pub data Suspect { key seat: Int, likeness: F64 }

pub fn Witness.new(crowd: Crowd) -> Witness {
  claim result.memories.size == crowd.size

  var witness = Witness {
    average: average_of(crowd),
    spreads: Feature.all.map(feature => spread(crowd, feature)),
    memories: [],
  }

  witness.memories = crowd.map(face => witness.direction(face))
  witness
}

// It has a length of one, except that the average itself has no direction.
fn Witness.direction(self, face: Face) -> List<F64> {
  steps = Feature.all.map(feature => {
    unit = @spreads[Int(feature)]
    if unit == 0.0 { 0.0 } else { F64(face.of(feature) - @average.of(feature)) / unit }
  })

  length = dot(steps, steps).sqrt()
  if length == 0.0 { steps } else { steps.map(step => step / length) }
}

fn dot(a: [F64], b: [F64]) -> F64 {
  var sum = 0.0
  for index, value in a { sum += value * b[index] }
  sum
}

// The whole crowd, starting with whoever the drawing is most like.
pub fn Witness.suspects(self, drawing: Face) -> List<Suspect> {
  claim is_permutation(result.map(it => it.seat), range_list(0, @memories.size))

  seen = @direction(drawing)
  var suspects =
    List.filled_by(@memories.size, seat => Suspect { seat, likeness: dot(seen, @memories[seat]) })
  suspects.sort_with((a, b) => a.likeness > b.likeness)
  suspects
}

// How many of the crowd are named correctly, given a drawing of each in the order of their seats.
pub fn Witness.count_recognized(self, drawings: [Face]) -> Int {
  var count = 0
  for seat, drawing in drawings {
    if @suspects(drawing)[0].seat == seat { count += 1 }
  }

  count
}
