// Ranks stacks by how typical they are, for choosing a part's example or a group's representative.
import ./alignment { Profile }
import ./framework { Framework }
import ./reports { Report, frame_counts }

// Returns the reports' positions, starting with the one that has most in common with the others.
internal fn most_typical_first(reports: [Report], framework: Framework) -> List<Size> {
  claim result.size == reports.size and every position in 0..reports.size { result.has(position) }
  claim every i, a in result {
    a < reports.size and every j, b in result { i == j or a != b }
  }

  counts = frame_counts(reports)
  scores = reports.map(report => Profile(report.stack, framework).typicality(counts))
  var positions = List<Size>.filled_by(reports.size, position => position)
  positions.sort_with((a, b) => {
    if scores[a] == scores[b] { reports[a].comes_before(reports[b]) } else { scores[a] > scores[b] }
  })

  positions
}
