// A relative's personal directory.
import ../../src/directory
import ./layout { Shell }

view DirectoryScreen() at "/" in Shell {
  live entries = await Server.directory.list()

  <h1>"Your directory"</h1>
  <ul class="list">
    for entry in @entries { <li>{entry.name}</li> }
  </ul>
}
