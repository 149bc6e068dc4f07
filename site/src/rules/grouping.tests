import ./drawing { Ink, Spot }

fn dot(x: Int, y: Int = 200, ink: Ink = :red) -> Dot { Dot { spot: Spot { x, y }, ink } }

fn sizes(dots: [Dot], clusters: [Int]) -> List<Int> {
  deal(dots, clusters, 20).map(group => Int(group.dots.size))
}

expect sizes([], []) == []

test "a good suggestion is followed" {
  groups = deal([dot(0), dot(100), dot(1), dot(101)], [5, 2, 5, 2], 20)
  expect groups.size == 2
  expect groups[0].dots == [dot(100), dot(101)] and groups[1].dots == [dot(0), dot(1)]
}

test "a cluster is cut where it passes the limit" {
  expect sizes(List.filled_by(20, x => dot(x)), List.filled(20, 0)) == [20]
  expect sizes(List.filled_by(41, x => dot(x)), List.filled(41, 0)) == [20, 20, 1]
}

test "a cluster is cut where its color changes" {
  expect sizes([dot(0), dot(1), dot(2, ink: :blue)], [0, 0, 0]) == [2, 1]
}

test "a cluster is cut where it grows wider than 360" {
  expect sizes([dot(0, y: 200), dot(216, y: 488)], [0, 0]) == [2]
  expect sizes([dot(0, y: 200), dot(216, y: 489)], [0, 0]) == [1, 1]
  expect sizes([dot(0), dot(-200), dot(200)], [0, 0, 0]) == [2, 1]
}
