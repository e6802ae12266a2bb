#!/bin/sh
# Adds the package to another program, with a key type of its own, as a user would. That program
# mustn't be left to prove anything of ours, which would take it minutes.
set -eu
package=$(pwd)
folder=$(mktemp -d)
trap 'rm -rf "$folder"' EXIT
cd "$folder"

stet new . tool empty > /dev/null
cat > src/main.stet <<'END'
import me/spatialgrid { Grid, Point }

data Name { flock: u8, label: Text }

fn main() {
  var birds = Grid<Name>.new(cell_size: 10, wrap_x: 100)
  wren = Name { flock: 1, label: "wren" }
  birds.insert(wren, Point { x: 50, y: 24 })
  birds.move(wren, Point { x: 98, y: 24 })
  birds.each_within(Point { x: 1, y: 20 }, 5, (name, offset) => {
    Console.print("{name.label} is {offset.x}, {offset.y} away")
  })

  for bird in birds.nearest(Point { x: 1, y: 20 }, 7, accepts: name => name.flock == 1) {
    Console.print("{bird.key.label} is nearest")
  }

  for bird in birds.within_rectangle(Point { x: -5, y: 20 }, 15, 5) {
    Console.print("{bird.key.label} is on screen at {bird.offset.x}, {bird.offset.y}")
  }

  birds.remove(wren)
  Console.print("{birds.nearest(Point { x: 1, y: 20 }, 7).size} nearest")
  Console.print("{birds.within(Point { x: 1, y: 20 }, 5).size} left")
}
END

stet add "$package" me/spatialgrid > /dev/null
stet prove --time-limit 60 > proved 2>&1 || { cat proved; exit 1; }
if grep '^Proved' proved; then exit 1; fi

stet run src/main.stet > printed
diff - printed <<'END'
wren is -3, 4 away
wren is nearest
wren is on screen at 3, 4
0 nearest
0 left
END
