// A warehouse of robots with text names, which drive along aisles and seldom meet.
import random
import spatialgrid { Grid, Point }

const robot_count = 5000
const ticks = 5000
const aisles = 100
const aisle_length = 400_000
const aisle_spacing = 3000
const safe_distance = 1500
const top_speed = 150
const replaced_each_tick = 10

data Robot { name: Text, position: Point }

fn new_robot(serial: Int, edit rng: random.Rng) -> Robot {
  Robot {
    name: "warehouse-robot-{serial.zero_pad(9)}",
    position: Point { x: rng.below(aisle_length), y: rng.below(aisles) * aisle_spacing },
  }
}

fn main() {
  var rng = random.new(1), floor = Grid<Text>.new(cell_size: safe_distance)
  var robots = List.filled_by(robot_count, serial => new_robot(serial, edit rng))
  for robot in robots { floor.insert(robot.name, robot.position) }

  var serial = robot_count, listed = 0, letters = 0
  for _ in 0..ticks {
    for edit robot in robots {
      step = rng.between(-top_speed, top_speed)
      robot.position.x = (robot.position.x + step).clamp(0, aisle_length)
      floor.move(robot.name, robot.position)
      for name in floor.within(robot.position, safe_distance) {
        listed += 1
        letters += name[name.size - 1]
      }
    }

    for _ in 0..replaced_each_tick {
      edit robot = robots[rng.below(robot_count)]
      floor.remove(robot.name)
      robot = new_robot(serial, edit rng)
      floor.insert(robot.name, robot.position)
      serial += 1
    }
  }

  Console.print("{listed} names listed, with checksum {letters}, in {floor.occupied_cells()} cells")
}
