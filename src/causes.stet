// Checks the technician's account of which failure caused which.
import graph
import ./case { Failure }
import ./problem { Problem }

// Failures are known here by their positions in the breakdown's list.
pub type Causes {
  pub readonly cause_of: List<Size?>,  // This is none for a part that failed by itself.
  pub readonly order: List<u32>,       // This has every failure, each after its cause.
}

pub fn Causes.new(failures: [Failure]) -> Causes {
  var positions = Map<Text, Size>()
  for at, failure in failures { positions[failure.part] = at }

  var cause_of = List<Size?>()
  for failure in failures {
    cause_of.push(match failure.cause {
      :damage_from(part) => positions.get(part) else fail Problem.cause_not_reported(part)
      :defect | :wear | :accident | :misuse => none
    })
  }

  links = graph.Graph.of(cause_of, (edges, cause) => if cause is some(at) { edges.add(at) })
  order = links.reverse_toposort() catch cycle {
    fail Problem.circular_cause(failures[cycle.nodes[0]].part)
  }

  Causes { cause_of, order }
}
