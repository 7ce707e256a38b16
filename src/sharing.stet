// Divides the pieces that are ready among one event's needs for a kind. Serving each need in turn
// wouldn't do, since one that could use any of several statuses might take another's only choice.
import graph
import ./rules { Food, Quantity, Rules, Status }

// The pieces of one lot that are ready in one status, and the groups that they're in.
pub data Supply { status: Status, is_rented: Bool, count: Quantity, groups: List<Size> }

pub data Demand { food: Food, missing: Size }

// How many pieces a supply gives to a demand. Both are named by position.
pub data Share { supply: Size, demand: Size, count: Quantity }

const source = 0
const sink = 1

// Meets as much demand as it can, with as few rentals as it can. After that it prefers pieces that
// are designated for the very food, and then the supplies that come first.
pub fn share_out(rules: Rules, kind: Text, supplies: [Supply], demands: [Demand]) -> List<Share> {
  first_supply = sink + 1
  first_demand = first_supply + supplies.size

  // To save one rental, at most one piece has to be substituted for each food.
  substitute_cost = supplies.size
  rental_cost = substitute_cost * (Food.all.size + 1)

  var edges = List<Edge>()
  for row, supply in supplies {
    from = first_supply + row
    supply_cost = row + if supply.is_rented { rental_cost } else { 0 }
    edges.push(Edge { from: source, to: from, capacity: supply.count, cost: supply_cost })
    for column, demand in demands {
      if not rules.permits(kind, supply.status, demand.food) { continue }
      cost = if is_designated(supply.status, demand.food) { 0 } else { substitute_cost }
      edges.push(Edge { from, to: first_demand + column, capacity: supply.count, cost })
    }
  }

  for column, demand in demands {
    edges.push(Edge { from: first_demand + column, to: sink, capacity: demand.missing, cost: 0 })
  }

  var shares = List<Share>()
  for index, flow in cheapest_flow(first_demand + demands.size, edges) {
    edge = edges[index]
    if edge.from != source and edge.to != sink and Quantity.of(flow) is some(count) {
      shares.push(Share { supply: edge.from - first_supply, demand: edge.to - first_demand, count })
    }
  }

  shares
}

pub table is_designated(status: Status, food: Food) -> Bool {
  :meat    | :meat    => true
  :dairy   | :dairy   => true
  :neutral | :neutral => true
  _        | _        => false
}

data Edge { from: Int, to: Int, capacity: Int, cost: Int }

fn cheapest_flow(node_count: Size, edges: [Edge]) -> List<u32> {
  network = graph.Network.from_edges(node_count, edges.map(edge => (edge.from, edge.to)))
    else panic("every edge joins two of the nodes")
  capacities = edges.map(edge => u32(edge.capacity))
  costs = edges.map(edge => u32(edge.cost))
  network.min_cost_flow(source, sink, capacities, costs, Int.max_value()).edge_flows
}
