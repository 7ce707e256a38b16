import random
import ./samples { permit }

// What a way of sharing is judged by, with the most important first. Lower is better.
data Score { missing: Int, rented: Int, substitutes: Int, lateness_in_list: Int }

Score is Ordered

fn Score.with_piece(self, supplies: [Supply], row: Size, food: Food) -> Score {
  Score {
    missing: @missing - 1,
    rented: @rented + Int(supplies[row].is_rented),
    substitutes: @substitutes + Int(supplies[row].status.name != food.name),
    lateness_in_list: @lateness_in_list + row,
  }
}

// Tries each piece in turn with each demand, and with none. `pieces` holds each one's supply.
fn best_score(
  uses: [(Status, Food)],
  supplies: [Supply],
  pieces: [Size],
  demands: [Demand],
) -> Score {
  row = pieces.first() else return nothing_given(demands)
  var best = best_score(uses, supplies, pieces[1..], demands)
  for column, demand in demands {
    if demand.missing == 0 or not uses.has((supplies[row].status, demand.food)) { continue }
    var rest = copy demands
    rest[column].missing -= 1
    var score = best_score(uses, supplies, pieces[1..], rest).with_piece(supplies, row, demand.food)
    score.missing += 1  // `rest` had already counted this piece.
    if score < best { best = score }
  }

  best
}

fn nothing_given(demands: [Demand]) -> Score {
  Score {
    missing: demands.sum(demand => demand.missing),
    rented: 0,
    substitutes: 0,
    lateness_in_list: 0,
  }
}

test "no other way of sharing leaves less missing, or rents less, or substitutes less" {
  for seed in 0..1000 {
    var rng = random.new(u64(seed)), uses = List<(Status, Food)>()
    for status in Status.all {
      for food in Food.all {
        if rng.below(2) == 0 { uses.push((status, food)) }
      }
    }

    supplies = List.filled_by(rng.below(5), _ => Supply {
      status: Status.all[rng.below(3)],
      is_rented: rng.below(3) == 0,
      count: 1 + rng.below(2),
      groups: [],
    })

    demands = List.filled_by(rng.below(4), _ => Demand {
      food: Food.all[rng.below(3)],
      missing: rng.below(3),
    })

    rules = Rules { uses: uses.map(((status, food)) => permit(status, [food])) }
    shares = share_out(rules, "oven", supplies, demands)

    var score = nothing_given(demands), pieces = List<Size>()
    for share in shares {
      food = demands[share.demand].food
      expect uses.has((supplies[share.supply].status, food))
      for _ in 0..share.count { score = score.with_piece(supplies, share.supply, food) }
    }

    for row, supply in supplies {
      expect shares.filter(share => share.supply == row).sum(share => share.count) <= supply.count
      pieces.grow_by(supply.count, row)
    }

    for column, demand in demands {
      expect shares.filter(share => share.demand == column).sum(share => share.count)
        <= demand.missing
    }

    expect score == best_score(uses, supplies, pieces, demands)
  }
}
