// The model robot, on a connection to the relay and in step with the scene's clock.
import ./client { Client }
import ./corridor { Corridor, Delay }

pub type Rig {
  client: Client,
  to_robot: Delay = Delay(),
  last_arrival: Int = 0,
  pub world: Corridor,
  pub line_gap: Int = 0,  // The link to the robot takes this many ms over each line.
}

// Starts just after a tick.
pub fn Rig.new(take client: Client, length_mm: Int) -> Rig {
  _ = client.await_tick()
  world = Corridor(length_mm, client.tick())
  Rig { client, world }
}

pub fn Rig.send_frame(self) { @client.post(@world.frame()) }

// Lets time pass, and returns the orders that reached the robot.
pub fn Rig.run(edit self, ms: Int) -> Text {
  var orders = ""
  for _ in 0..ms {
    for line in @client.receive_lines(1ms) {
      @last_arrival = max(@last_arrival, @world.now) + @line_gap
      @to_robot.add(line, @last_arrival)
    }

    @world.run_one_ms()
    while @to_robot.next(@world.now) is some(line) {
      @world.obey(line)
      if not line.starts_with("tick ") { orders.add("{line}\n") }
    }

    if @client.is_closed { @world.lose_connection() }
  }

  orders
}
