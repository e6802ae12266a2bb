#!/bin/sh
# Adds the package to programs that make claims of their own about a grid, as a user would. Each has
# to prove the claims of ours that it relies on, without our saved proofs, so this is slow.
#
# There's a program for each call that makes a claim. It calls as little else as it can, since
# another call may bring in a claim that the proof would otherwise lack.
set -eu
package=$(pwd)
folder=$(mktemp -d)
trap 'rm -rf "$folder"' EXIT
cd "$folder"

stet new . tool empty > /dev/null
stet add "$package" me/spatialgrid > /dev/null 2>&1
status=0

# Proves a claim about a function with this body.
prove() {
  cat > src/main.stet <<PROGRAM
import me/spatialgrid { Grid, Point }

fn act(edit floor: Grid<Int>, key: Int, at: Point) -> Bool {
  claim $1

  $2
}

fn main() {
  var floor = Grid<Int>.new(cell_size: 10)
  Console.print("{act(edit floor, 1, Point { x: 0, y: 0 })}")
}
PROGRAM
  if stet prove > proved 2>&1; then echo "proved: $1"; else echo "NOT PROVED: $1"; cat proved; status=1; fi
}

prove 'result == floor.is_near(key, at, 5)' 'floor.within(at, 5).has(key)'
prove 'if succeeds { floor.position(key) == floor.wrap(at) }' 'floor.insert(key, at); true'
prove 'if succeeds { floor.position(key) == floor.wrap(at) }' 'floor.move(key, at); true'
prove 'floor.is_same_apart_from(key, old floor)' 'floor.remove(key) is none'
prove 'if floor.is_near(key, at, 5) { result }' 'floor.has(key)'
prove 'if floor.is_offset(key, at, at) { result }' 'floor.position(key) is not none'
prove 'if floor.has(key) { result }' 'floor.occupied_cells() > 0'
prove 'never panics' 'var seen = false; floor.each_within(at, 5, (_, _) => { seen = true }); seen'
prove 'if result { floor.is_near(key, at, 5) }' 'floor.nearest(at, 3, 5).any(one => one.key == key)'
prove 'if floor.is_near(key, at, 5) { result }' 'not floor.nearest(at, 1, 5, one => one == key).is_empty()'
prove 'never panics' 'floor.nearest(at, 7, accepts: other => other != key).is_empty()'
prove 'if floor.is_at(key, at, Point { x: 3, y: 4 }) { not result }' 'floor.within_rectangle(at, 9, 5).is_empty()'
prove 'result' 'floor.within_rectangle(at, 9, 5).all(one => 0 <= one.offset.x <= 9)'
exit $status
