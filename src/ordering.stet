// Sorts nodes so that each follows those that it needs, or finds a cycle. The library's sort does
// the same, but claims nothing of the cycle that it reports. Nodes are numbered from 0, and `needs`
// has a list for each.

// `places` says where `nodes` has each node.
pub data Order { nodes: List<Size>, places: List<Size> }

// Each node needs the next, and the last needs the first.
pub data Cycle { nodes: List<Size> }

pub spec fn is_graph(needs: [List<Size>]) -> Bool {
  every needed in needs {
    every need in needed { need < needs.size }
  }
}

// Whether no node is there twice, and each needs the next.
pub spec fn is_path(nodes: [Size], needs: [List<Size>]) -> Bool {
  (every node in nodes { node < needs.size })
    and (every i in 1..nodes.size { needs[nodes[i - 1]].has(nodes[i]) })
    and every i in 0..nodes.size {
      every j in 0..i { nodes[j] != nodes[i] }
    }
}

pub spec fn is_cycle(nodes: [Size], needs: [List<Size>]) -> Bool {
  nodes.size > 0 and is_path(nodes, needs) and needs[nodes[nodes.size - 1]].has(nodes[0])
}

type Mark = unseen | on_path | placed

// A depth-first search, so nodes keep their order unless an earlier one needs a later one.
pub fn sort(needs: [List<Size>]) -> Order fails Cycle {
  proved require is_graph(needs)
  claim terminates
  claim never panics
  claim if succeeds {
    result.nodes.size == needs.size
      and result.places.size == needs.size
      and (every place, node in result.nodes { node < needs.size and result.places[node] == place })
      and every node, place in result.places { place < needs.size and result.nodes[place] == node }
  }

  claim if succeeds {
    every node, needed in needs {
      every need in needed { result.places[need] < result.places[node] }
    }
  }

  claim if fails Cycle(cycle) { is_cycle(cycle.nodes, needs) }

  var nodes = List<Size>(), places = List.filled(needs.size, Size(0))
  var marks = List.filled(needs.size, Mark.unseen), path = List<Size>()

  // How many of each node's needs are known to be placed.
  var met = List.filled(needs.size, Size(0))
  var root: Size = 0

  while root < needs.size {
    invariant every node in 0..root { marks[node] is :placed }
    invariant is_path(path, needs)
    invariant every node in path { marks[node] is :on_path }
    invariant every node, mark in marks {
      if mark is :on_path { path.has(node) }
    }

    invariant nodes.size == marks.count(mark => mark is :placed)
    invariant every place, node in nodes {
      node < needs.size and marks[node] is :placed and places[node] == place
    }

    invariant every node, mark in marks {
      if mark is :placed {
        places[node] < nodes.size
          and nodes[places[node]] == node
          and every need in needs[node] { marks[need] is :placed and places[need] < places[node] }
      }
    }

    invariant every node, count in met {
      count <= needs[node].size and every i in 0..count { marks[needs[node][i]] is :placed }
    }

    decreases needs.size
      - root
      + marks.count(mark => mark is :unseen)
      + marks.count(mark => mark is not :placed)

    // Goes on to a need of the path's last node, or places that node if it has none left.
    var next = root
    if path.last() is some(node) {
      at = needs[node][met[node]..].find_where(need => marks[need] is not :placed) else {
        marks[node] = :placed
        places[node] = nodes.size
        nodes.push(node)
        _ = path.pop()
        continue
      }

      met[node] += at
      next = needs[node][met[node]]
    } else if marks[root] is :placed {
      root += 1
      continue
    }

    if path.find(next) is some(start) { fail Cycle { nodes: path[start..] } }
    marks[next] = :on_path
    path.push(next)
  }

  Order { nodes, places }
}
