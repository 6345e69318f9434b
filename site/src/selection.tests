import ./named
import ./sample { backlog_of, small_release }

fn after_clicks(clicks: List<Facet>) -> List<Text> {
  var chosen = Selection {}
  for facet in clicks { chosen = chosen.toggled(facet) }
  backlog_of(small_release()).segments.filter(it => chosen.has(it)).map(it => it.name())
}

test "picks of one kind widen a selection, and picks of another narrow it" {
  expect after_clicks([:band(:exact), :language(named.french), :band(:medium)])
    == ["SAF-01 French", "OPE-03 French"]
  expect after_clicks([:review, :band(:no_match)]) == ["SAF-03 French"]
}

test "a second click lets go of that pick alone" {
  expect after_clicks([:manual(named.safety), :manual(named.vision), :manual(named.safety)])
    == ["VIS-01 German", "VIS-01 French"]
  expect after_clicks([:review, :review]).size == 14
}

test "a pick that has no sentences selects none" {
  expect after_clicks([each(Facet.manual(named.maintenance), Facet.language(named.italian))]) == []
}
