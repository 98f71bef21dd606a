// The whole log of incidents.
import ../../src/incident_queries
import ./incident_table { IncidentTable }
import ./layout { Shell }
import ./parts { RecordLink }

view IncidentsScreen() at "/incidents" in Shell {
  live incidents = await Server.incident_queries.all()

  <title>"Incidents"</title>
  <header>
    <hgroup>
      <h1>"Incidents"</h1>
      <p>"Every outage that has been recorded, and what caused it."</p>
    </hgroup>
    <RecordLink/>
  </header>
  <IncidentTable incidents={@incidents} empty="No incidents have been recorded." has_search={true}/>
}
