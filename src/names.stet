// Every finding lists its trains or wheels in the same way, whatever order they were read in.
import ./units { Name }

// Returns each of the names once, sorted.
pub fn distinct(names: [Name]) -> List<Name> {
  claim result.is_sorted()
  claim every name: Name { result.count_of(name) == Int(names.has(name)) }
  claim every i in 0..result.size {
    every j in 0..i { result[i] != result[j] }
  }

  Set.of(names).keys().sorted()
}

expect distinct(["t9", "t10", "t9", "t1"]) == ["t1", "t10", "t9"]
