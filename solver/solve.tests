import ./instance { total_cost }
import ./samples { grid_instance }

fn cost_after(instance: Instance, swap_rounds: Size) -> Int {
  total_cost(solve(instance, [], Options { exact_steps: 0, swap_rounds }).edges)
}

test "each round that the options allow is used, and the default leaves nothing to swap" {
  var slow_to_settle = 0
  for seed in 0..10 {
    instance = grid_instance(seed, 16, 30)
    costs = [0, 1, 2, Options {}.swap_rounds, 1000].map(rounds => cost_after(instance, rounds))
    expect costs.reversed().is_sorted() and costs[3] == costs[4]
    slow_to_settle += Int(costs[0] > costs[1] > costs[2])
  }

  expect slow_to_settle > 0
}
