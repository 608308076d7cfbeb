// Words what was found for the operator. Each line of the log starts at the margin, and all that's
// said about it is indented.
import ./catalog { Site }
import ./escaping { escaped, quoted }
import ./index
import ./ranking { Candidate, Finding }
import ./template { Template }

fn location(site: Site) -> Text {
  escaped("{site.file}:{site.statement.line} in {site.statement.function}")
}

// A template such as "{a} in {b}" fits many lines that it didn't write.
fn is_vague(template: Template) -> Bool {
  template.lead.is_blank() and index.wording(template) < 5 and not template.blanks.is_empty()
}

fn candidate_text(candidate: Candidate) -> Text {
  found = candidate.found
  template = found.site.statement.template
  var text = "    {location(found.site)}\n      template  {quoted(template.display())}\n"
  for at, blank in template.blanks {
    text.add("      value     {escaped(blank.name)} = {quoted(found.recovered.values[at])}\n")
  }

  if is_vague(template) {
    text.add("      caution   the template has so few fixed words that it may fit by chance\n")
  }

  if found.recovered.is_ambiguous {
    text.add("      caution   the message can be split into values in more than one way\n")
  }

  for condition in found.site.statement.conditions {
    text.add("      when      {escaped(condition)}\n")
  }

  if not candidate.neighbors.is_empty() {
    numbers = candidate.neighbors.map(number => "line {number}").join(" and ")
    text.add("      order     fits with {numbers} of the log\n")
  }

  text
}

const max_others_shown = 3

// Names the best few of the statements that lost, since the ranking is only evidence.
fn others_text(finding: Finding) -> Text {
  var seen = Set.of(finding.best.map(candidate => location(candidate.found.site)))
  var others = copy finding.others, places = List<Text>(), text = ""
  others.sort_with((a, b) => a.rank > b.rank)
  for other in others {
    place = location(other.found.site)
    if not seen.has(place) { places.push(place) }
    seen.add(place)
  }

  for place in places.first_items(max_others_shown) { text.add("    less likely: {place}\n") }
  if places.size > max_others_shown {
    text.add("    less likely: {places.size - max_others_shown} more\n")
  }

  text
}

pub fn finding_text(line_number: Int, finding: Finding) -> Text {
  var text = "{line_number} | {escaped(finding.line)}\n"
  if finding.best.is_empty() { text.add("    no match\n") }
  if finding.best.size > 1 {
    text.add("    {finding.best.size} equally good candidates:\n")
  }

  for candidate in finding.best { text.add(candidate_text(candidate)) }
  text + others_text(finding)
}
