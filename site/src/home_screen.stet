// The first screen lists the problems.
import ../../src/problems
import ./layout { Shell }

view HomeScreen() at "/" in Shell {
  live listed = await Server.problems.list()

  <h1>"Problems"</h1>
  if @listed.is_empty() { <p class="empty">"No problems have been posted yet."</p> }
  <ul class="list">
    for item in @listed { <li>{item.problem.title}</li> }
  </ul>
}
