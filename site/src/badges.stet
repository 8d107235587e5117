// Small labels that several screens show.
import ../../share/incident { Impact }

pub view ImpactBadge(impact: Impact) {
  <span
    class="badge"
    class.warning={impact == :partial_outage}
    class.danger={impact == :major_outage}
  >
    {impact.label}
  </span>
}
