// The public status page.
import ../../src/status
import ./layout { Layout }

view StatusScreen() at "/" in Layout {
  live incidents = await Server.status.open_incidents()

  if @incidents.is_empty() { <h1>"No open incidents"</h1> }
  for listed in @incidents { <h2>{listed.incident.title}</h2> }
}
