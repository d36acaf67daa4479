import ../steiner { Tree }

// A trunk of cost 10 from target 0 forks to nodes 2 and 3.
const fork: List<Link<Int>> = [
  Link { from: 0, to: 1, cost: 10 },
  Link { from: 2, to: 1, cost: 2 },
  Link { from: 1, to: 3, cost: 50, is_built: true },
]

fn passes(targets: [Int], first_worth: Int, second_worth: Int) -> Bool {
  tree = Tree<Int> {
    targets: copy targets,
    nodes: [0, 1, 2, 3],
    links: [0, 1, 2],
    cost: 12,
    is_exact: false,
  }

  sites: List<Site<Int>> = [
    Site { node: 2, worth: first_worth },
    Site { node: 3, worth: second_worth },
  ]
  all_branches_pay(fork, sites, SiteTree { tree, served: [0, 1], left_out: [], total: 12 })
}

test passes {
  [0], 12, 1   => true
  [0], 11, 1   => false  // The trunk only breaks even.
  [0], 2, 99   => false  // So does the link to node 2.
  [0], 99, 0   => false  // So does the built link.
  [0, 2], 0, 1 => true
}
