// Checks the technician's account of which failure caused which.
import graph
import ./case { Failure }
import ./problem { Problem }

// Failures are known here by their positions in the breakdown's list.
pub type Causes {
  pub readonly cause_of: List<Size?>,  // This is none for a part that failed by itself.
  pub readonly order: List<u32>,       // This has every failure, each after its cause.
}

// Whether each damaged part is linked to the failure that the technician named.
pub spec fn Causes.describes(self, failures: [Failure]) -> Bool {
  @cause_of.size == failures.size
    and every at, failure in failures { is_link(failure, @cause_of[at], failures) }
}

spec fn is_link(failure: Failure, link: Size?, failures: [Failure]) -> Bool {
  :damage_from(part) = failure.cause else return link is none
  link is some(cause) and cause < failures.size and failures[cause].part == part
}

pub fn Causes.new(failures: [Failure]) -> Causes {
  claim if succeeds {
    result.describes(failures) and result.order.size == failures.size
  }

  var positions = Map<Text, Size>()
  for at, failure in failures {
    invariant every part, position in positions {
      position < failures.size and failures[position].part == part
    }

    positions[failure.part] = at
  }

  var cause_of = List<Size?>()
  for at, failure in failures {
    invariant cause_of.size == at

    cause_of.push(match failure.cause {
      :damage_from(part) => positions.get(part) else fail Problem.cause_not_reported(part)
      :defect | :wear | :accident | :misuse => none
    })
  }

  links = graph.Graph.of(cause_of, (edges, cause) => if cause is some(at) { edges.add(at) })
  order = links.reverse_toposort() catch cycle {
    fail Problem.circular_cause(failures[cycle.nodes[0]].part)
  }

  Causes { cause_of, order }
}
