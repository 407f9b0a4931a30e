// Words the grades and the notes.
import csv
import ./domains { Domains }
import ./logs { Hole }
import ./names { Name }
import ./totals { Totals }

// All that's printed about a project.
pub data Tallied { domains: List<Domain>, unlogged: Unlogged }

pub data Domain { name: Name, totals: Totals }

// Takes each domain's name and totals, and puts them in the order that they're printed in.
pub fn by_name(names: [Name], totals: [Totals]) -> List<Domain> {
  require names.size == totals.size

  // Every domain is there once, with its own totals.
  claim is_permutation(result, range_list(0, names.size)
    .map(id => Domain { name: names[id], totals: totals[id] }))
  claim every i in 1..result.size { result[i - 1].name <= result[i].name }

  var domains = List.filled_by(names.size, id => Domain { name: names[id], totals: totals[id] })
  domains.sort_by(domain => domain.name.trimmed[..])
  domains
}

// The holes that have intervals and no log, out of `hole_count` in the domains file.
pub data Unlogged { names: List<Name>, hole_count: Size }

pub fn unlogged(project: Domains, logged: [Hole]) -> Unlogged {
  // A hole is named just if it's in the domains file and wasn't logged.
  claim every name: Name {
    result.names.has(name)
      == (project.by_hole.has(name) and not logged.any(hole => hole.name == name))
  }

  // They're in order, and none is there twice.
  claim every i in 1..result.names.size { result.names[i - 1] < result.names[i] }
  claim result.hole_count == project.by_hole.size

  logged_names = Set.of(logged.map(hole => hole.name))
  names = project.by_hole.keys().filter(name => not logged_names.has(name)).sorted()
  Unlogged { names, hole_count: project.by_hole.size }
}

// A domain with no core has an empty grade, since 0 would say that it's the worst of rock.
pub fn grades(domains: [Domain], has_unmarked: Bool) -> Text {
  var sheet = csv.Writer.for_people(',', line_ending: :lf)
  var header: List<Text> = ["domain", "rqd_percent", "sound_mm", "total_mm", "runs"]
  if has_unmarked { header.push("unmarked_percent") }
  sheet.write_row(header)
  for Domain { name, totals } in domains {
    grade = totals.grade()?.text() else ""
    var row: List<Text> = [
      name.trimmed,
      grade,
      "{totals.sound()}",
      "{totals.length}",
      "{totals.runs}",
    ]
    if has_unmarked { row.push(totals.unmarked_grade()?.text() else "") }
    sheet.write_row(row)
  }

  sheet.take_text()
}

// Returns the lines for standard error, in the order that they're printed in.
pub fn Tallied.notes(self) -> List<Text> {
  claim result == excess_notes(@domains) + unlogged_notes(@unlogged)

  excess_notes(@domains) + unlogged_notes(@unlogged)
}

// Returns a line for each domain whose sound pieces are longer than all of its core.
fn excess_notes(domains: [Domain]) -> List<Text> {
  domains.filter(domain => domain.totals.excess() > 0).map(domain => {
    "{domain.name}: left out {domain.totals.excess()} mm of sound pieces, so that its grade isn't over 100%"
  })
}

// Returns one line for all the holes with no log, if there are any.
fn unlogged_notes(holes: Unlogged) -> List<Text> {
  claim result.size == if holes.names.is_empty() { 0 } else { 1 }

  if holes.names.is_empty() { return [] }
  listed = holes.names.map(name => name.trimmed[..]).join(", ")
  ["no log for {holes.names.size} of {holes.hole_count} holes: {listed}"]
}
