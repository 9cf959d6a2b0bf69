const left = Variable { name: "left" }
const both = Variable { name: "both" }
const x = Variable { name: "x" }

// Node 0 branches to 1 and 2, which meet at 3. That loops back to 2, and nothing leads to 4.
const diamond: List<Node> = [
  Node { next: [1, 2] },
  Node { next: [3], defines: [left, both] },
  Node { next: [3], defines: [both] },
  Node { next: [2] },
  Node { next: [3] },
]

expect reached(diamond, none) == [true, true, true, true, false]
expect reached(diamond, left) == [true, true, true, true, false]
expect reached(diamond, both) == [true, true, true, false, false]
expect reached([Node { next: [0], defines: [x] }], x) == [true]
expect reached(diamond, Variable { ..both, closure: 0 }) == [true, true, true, true, false]
