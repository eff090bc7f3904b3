// The test's sections, which everyone can read.
import ../../src/setup
import ./layout { Shell }

view PlanScreen() at "/" in Shell {
  live plan = await Server.setup.current()

  <title>"The test"</title>
  <h1>"The test"</h1>
  if @plan.sections.is_empty() { <p class="empty">"The test has no sections yet."</p> }
  <ul class="list">
    for section in @plan.sections { <li>{section.terms.name}</li> }
  </ul>
}
