// Words the final totals.
import csv
import ./sheet { Name }
import ./totals { Totals }

pub data Domain { name: Name, totals: Totals }

// Takes each domain's name and totals, and puts them in the order that they're printed in.
pub fn by_name(names: [Name], totals: [Totals]) -> List<Domain> {
  require names.size == totals.size

  // Every domain is there once, with its own totals.
  claim is_permutation(result, range_list(0, names.size)
    .map(id => Domain { name: names[id], totals: totals[id] }))
  claim every i in 1..result.size { result[i - 1].name <= result[i].name }

  var domains = List.filled_by(names.size, id => Domain { name: names[id], totals: totals[id] })
  domains.sort_by(domain => domain.name.trimmed[..])
  domains
}

// A domain with no core has an empty grade, since 0 would say that it's the worst of rock.
pub fn grades(domains: [Domain]) -> Text {
  var sheet = csv.Writer.for_people(',', line_ending: :lf)
  sheet.write_row(["domain", "rqd_percent", "sound_mm", "total_mm", "runs"])
  for Domain { name, totals } in domains {
    grade = totals.grade()?.text() else ""
    sheet.write_row([name.trimmed, grade, "{totals.sound()}", "{totals.length}", "{totals.runs}"])
  }

  sheet.take_text()
}

// Returns a line for each domain whose sound pieces are longer than all of its core.
pub fn excess_notes(domains: [Domain]) -> List<Text> {
  domains.filter(domain => domain.totals.excess() > 0).map(domain => {
    "{domain.name}: left out {domain.totals.excess()} mm of sound pieces, so that its grade isn't over 100%"
  })
}
