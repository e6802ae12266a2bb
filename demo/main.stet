// A warehouse controller, which warns when two robots get too close. The floor is measured in
// millimetres, and is a circuit 20 m long, so a robot that passes its end is back at its start.
import spatialgrid { Grid, Point }

const circuit = 20_000
const safe_distance = 1_000

// The speed is along the circuit, in millimetres a second.
data Robot { name: Text, start: Point, speed: Int }

const robots: List<Robot> = [
  Robot { name: "Ada", start: Point { x: 17_000, y: 0 }, speed: 900 },
  Robot { name: "Bo", start: Point { x: 2_000, y: 600 }, speed: -500 },
  Robot { name: "Cy", start: Point { x: 10_000, y: 3_000 }, speed: 1_200 },
]

fn main() {
  var floor = Grid<Text>.new(cell_size: safe_distance, wrap_x: circuit)
  for robot in robots { floor.insert(robot.name, robot.start) }

  for second in 1..=5 {
    for robot in robots {
      here = floor.position(robot.name) else panic("every robot was inserted")
      floor.move(robot.name, Point { x: here.x + robot.speed, y: here.y })
    }

    for robot in robots {
      here = floor.position(robot.name) else panic("every robot was inserted")
      floor.each_within(here, safe_distance, (other, offset) => {
        // A robot finds itself too, and each pair is found from both sides.
        if other > robot.name {
          Console.print("{second} s: {other} is ({offset.x}, {offset.y}) from {robot.name}")
        }
      })
    }
  }
}
