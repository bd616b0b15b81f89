// A member's first screen.
import ../../src/port
import ./layout { Shell }

view HomeScreen() at "/" in Shell {
  live setup = await Server.port.setup()

  <h1>{@setup.port.name}</h1>
}
