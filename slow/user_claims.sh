#!/bin/sh
# Adds the package to programs that make claims of their own about a grid, as a user would. Each has
# to prove the claims of ours that it relies on, without our saved proofs, so this is slow.
set -eu
package=$(pwd)
folder=$(mktemp -d)
trap 'rm -rf "$folder"' EXIT
cd "$folder"

stet new . tool empty > /dev/null
stet add "$package" me/spatialgrid > /dev/null 2>&1
status=0

# Proves a claim about a function with this body.
prove() {
  cat > src/main.stet <<PROGRAM
import me/spatialgrid { Grid, Point }

fn act(edit floor: Grid<Int>, key: Int, at: Point) -> Bool {
  claim $1

  $2
}

fn main() {
  var floor = Grid<Int>.new(cell_size: 10)
  Console.print("{act(edit floor, 1, Point { x: 0, y: 0 })}")
}
PROGRAM
  if stet prove > proved 2>&1; then echo "proved: $1"; else echo "NOT PROVED: $1"; cat proved; status=1; fi
}

prove 'result == floor.is_near(key, at, 5)' 'floor.within(at, 5).has(key)'
exit $status
