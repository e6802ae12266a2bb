// A flock of birds with whole-number keys, which steer toward their neighbours and so bunch up.
// They all look and then all move, or with the argument "in-turn", each moves as soon as it looks.
import random
import spatialgrid { Grid, Point }

const bird_count = 100_000
const frames = 100
const side = 180_500
const sight = 1000
const top_speed = 100

data Bird { position: Point, velocity: Point }

fn steer(speed: Int, pull: Int) -> Int { (speed + pull / 16).clamp(-top_speed, top_speed) }

// Turns toward the middle of the birds in sight, and returns how many there are.
fn Bird.look(edit self, key: Int, sky: Grid<Int>) -> Int {
  var seen = 0, x = 0, y = 0
  sky.each_within(@position, sight, (other, offset) => {
    if other == key { return }
    seen += 1
    x += offset.x
    y += offset.y
  })

  if seen == 0 { return 0 }
  @velocity = Point { x: steer(@velocity.x, x / seen), y: steer(@velocity.y, y / seen) }
  seen
}

fn Bird.fly(edit self, key: Int, edit sky: Grid<Int>) {
  @position = sky.wrap(Point { x: @position.x + @velocity.x, y: @position.y + @velocity.y })
  sky.move(key, @position)
}

fn main() {
  in_turn = Env.args() is [mode] and mode == "in-turn"
  var rng = random.new(1), sky = Grid<Int>.new(cell_size: sight, wrap_x: side, wrap_y: side)
  var birds = List.filled_by(bird_count, _ => Bird {
    position: Point { x: rng.below(side), y: rng.below(side) },
    velocity: Point { x: rng.below(41) - 20, y: rng.below(41) - 20 },
  })

  for key, bird in birds { sky.insert(key, bird.position) }

  for frame in 1..=frames {
    var seen = 0
    for key in 0..birds.size {
      seen += birds[key].look(key, sky)
      if in_turn { birds[key].fly(key, edit sky) }
    }

    if not in_turn {
      for key in 0..birds.size { birds[key].fly(key, edit sky) }
    }

    if frame == 1 or frame % 20 == 0 {
      Console.print("frame {frame}: {seen} sightings, in {sky.occupied_cells()} cells")
    }
  }
}
