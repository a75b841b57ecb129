// A crowd's average face, and how unusual a face is within it.
import ./face { Face, Feature }
import ./picks { most_picks }

pub const crowd_size = 24

pub type Crowd = List<Face> where 1 <= it.size <= crowd_size

fn total(crowd: Crowd, feature: Feature) -> Int {
  claim crowd.size * feature.least <= result <= crowd.size * feature.most

  crowd.sum(face => Int(face.of(feature)))
}

// The mean, to the nearest tenth of a millimeter.
fn mean(crowd: Crowd, feature: Feature) -> Int {
  claim feature.least <= result <= feature.most
  claim 2 * (crowd.size * result - crowd.sum(face => Int(face.of(feature)))).abs() <= crowd.size

  (2 * total(crowd, feature) + crowd.size).floor_div(2 * crowd.size)
}

pub fn average_of(crowd: Crowd) -> Face {
  claim every feature: Feature { result.of(feature) == mean(crowd, feature) }

  var average = Face.usual()
  for feature in Feature.all { average.set(feature, mean(crowd, feature)) }
  average
}

// The claims' own version of a distance from the mean, squared, which shares nothing with the code.
// It's scaled by the square of the crowd's size, which cancels in `unusualness`.
spec fn square_from_mean(face: Face, crowd: [Face], feature: Feature) -> Int {
  gap = crowd.size * face.of(feature) - crowd.sum(other => Int(other.of(feature)))
  gap * gap
}

// Two measures are at most 2,200 apart.
const widest_offset = crowd_size * 2200

type Offset = Int where -widest_offset <= it <= widest_offset

// A face's distance from the exact mean, times the size of the crowd so that it stays whole.
fn offset(face: Face, crowd: Crowd, feature: Feature) -> Offset {
  claim result == crowd.size * face.of(feature) - crowd.sum(other => Int(other.of(feature)))

  crowd.size * face.of(feature) - total(crowd, feature)
}

fn squared(number: Offset) -> u32 { u32(Int(number) * number) }

fn squared_offsets(crowd: Crowd, feature: Feature) -> Int {
  claim result >= 0
  claim result == crowd.sum(face => square_from_mean(face, crowd, feature))

  crowd.sum(face => Int(squared(offset(face, crowd, feature))))
}

// The standard deviation: how far the crowd's members typically are from its average.
pub fn spread(crowd: Crowd, feature: Feature) -> F64 {
  (F64(squared_offsets(crowd, feature)) / F64(crowd.size)).sqrt() / F64(crowd.size)
}

const million = 1_000_000

// The square of how many standard deviations a feature is from the mean, in millionths. Where the
// whole crowd is alike, the page's subject is too, being one of them, and so scores nothing.
pub fn unusualness(face: Face, crowd: Crowd, feature: Feature) -> Int {
  spec own = crowd.size * square_from_mean(face, crowd, feature) * 1_000_000
  spec everyones = crowd.sum(member => square_from_mean(member, crowd, feature))
  claim if everyones > 0 {
    result * everyones <= own < (result + 1) * everyones
  } else {
    result == 0
  }

  claim never panics

  variation = squared_offsets(crowd, feature)
  if variation == 0 { return 0 }
  crowd.size * Int(squared(offset(face, crowd, feature))) * million / variation
}

// Features that are equally unusual stay in their order from hair to chin.
pub fn rank(face: Face, crowd: Crowd) -> List<Feature> {
  claim is_permutation(result, Feature.all)
  claim every later in 0..result.size {
    every earlier in 0..later {
      unusualness(face, crowd, result[earlier]) >= unusualness(face, crowd, result[later])
    }
  }

  claim every later in 0..result.size {
    every earlier in 0..later {
      unusualness(face, crowd, result[earlier]) > unusualness(face, crowd, result[later])
        or Int(result[earlier]) < Int(result[later])
    }
  }

  scores = Feature.all.map(feature => unusualness(face, crowd, feature))
  prove every feature: Feature { scores[Int(feature)] == unusualness(face, crowd, feature) }
  highest_first(scores)
}

// The sort is apart from the sums, which would make its proof slow.
fn highest_first(scores: [Int]) -> List<Feature> {
  require scores.size == Feature.all.size
  claim is_permutation(result, Feature.all)
  claim every later in 0..result.size {
    every earlier in 0..later {
      (first, second) = (Int(result[earlier]), Int(result[later]))
      scores[first] > scores[second] or (scores[first] == scores[second] and first < second)
    }
  }

  Feature.all.sorted_by(feature => -scores[Int(feature)])
}

// The essay's central idea: the three features that are most unusual in this crowd, in order.
pub fn top_three(face: Face, crowd: Crowd) -> List<Feature> {
  claim result == rank(face, crowd)[..3]

  rank(face, crowd)[..most_picks].list()
}

// Within half a standard deviation of the mean, nobody would remark on a feature.
pub fn is_ordinary(face: Face, crowd: Crowd, feature: Feature) -> Bool {
  unusualness(face, crowd, feature) < million / 4
}

pub fn is_below_mean(face: Face, crowd: Crowd, feature: Feature) -> Bool {
  offset(face, crowd, feature) < 0
}

// Standard deviations above the mean, or below it if negative.
pub fn deviations(face: Face, crowd: Crowd, feature: Feature) -> F64 {
  distance = (F64(unusualness(face, crowd, feature)) / F64(million)).sqrt()
  if is_below_mean(face, crowd, feature) { -distance } else { distance }
}

// The percentage of all that's unusual about a face that lies in the chosen features.
pub fn share(face: Face, crowd: Crowd, chosen: [Feature]) -> Int {
  whole = Feature.all.sum(feature => unusualness(face, crowd, feature))
  if whole == 0 { return 0 }
  part = chosen.sum(feature => unusualness(face, crowd, feature))
  (200 * part + whole) / (2 * whole)
}
