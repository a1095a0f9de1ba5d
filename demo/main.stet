// A program that uses the package, first on weighted edges and then on memberships.
import backbone { Edge, Membership, Network, Survivor }

const places = ["Capital", "Harbor", "Milltown", "Minetown", "Glen", "Cove"]

// Weekly trips between each place and those listed before it.
const trips: List<List<F64>> = [
  [],
  [9000.0],
  [160.0, 120.0],
  [110.0, 130.0, 1100.0],
  [3.0, 2.0, 4.0, 1.0],
  [2.0, 5.0, 1.0, 1.0, 60.0],
]

// Who came to each of 20 meetings.
const attendance = [
  ("Ada", "xxxxx..............."),
  ("Ben", "xxxxx.....x........."),
  ("Cy", "....x....xxxx......."),
  ("Dee", ".........xxxx......."),
  ("Mayor", "xxxxxxxxxxxxxxxxxx.."),
  ("Press", ".xxxxxxxxxxxxxxx.xxx"),
]

fn show_trips() {
  var edges = List<Edge>()
  for row, counts in trips {
    for column, weight in counts {
      edges.push(Edge { source: places[column], target: places[row], weight })
    }
  }

  network = Network.from_edges(edges)
  Console.print("The backbone of {network.edge_count()} routes:")
  print_edges(network.survivors(0.05, preserve_connectivity: true))

  Console.print("\nWhat remains at each threshold, without connectors:")
  for point in network.curve() {
    percent = (100.0 * point.weight_share).to_fixed(1)
    Console.print(
      "  {point.threshold.to_fixed(5)}: {point.edges.with_noun("route", "routes")}, {point.nodes} places, {percent}% of trips"
    )
  }
}

fn show_meetings() {
  var memberships = List<Membership>()
  for (person, marks) in attendance {
    for meeting, mark in marks.bytes {
      if mark == 'x' {
        memberships.push(Membership { item: person, group: "meeting {meeting}" })
      }
    }
  }

  network = Network.from_memberships(memberships, correction: :holm)
  Console.print("\nOf {network.edge_count()} pairs who met, these met more than chance explains:")
  print_edges(network.survivors(0.05))
}

fn print_edges(survivors: [Survivor]) {
  for edge in survivors {
    reason: Text = if edge.is_connector {
      "connector"
    } else {
      "adjusted p = {edge.adjusted_p_value.to_fixed(5)}"
    }

    Console.print("  {edge.source} - {edge.target}: {edge.weight} ({reason})")
  }
}

fn main() {
  show_trips()
  show_meetings()
}
