import ./game { crosses_in }
import ./helpers { at }
import ./patterns { read_pattern }

const eye = marked(Chart(), [at("C1")], :cross(:soot))

fn swept(chart: Chart, from: Str, to: Str) -> Chart {
  var stroke = Stroke(chart, at(from), :cross(:madder))
  stroke.extend_to(at(to))
  stroke.applied_to(chart)
}

expect crosses_in(swept(eye, "A1", "E1")) == read_pattern("rrkrr")
expect crosses_in(swept(eye, "D4", "A1")) == read_pattern("r.k. .r.. ..r. ...r")
expect crosses_in(swept(eye, "C1", "E1")) == read_pattern("..r..")
expect crosses_in(swept(swept(eye, "A1", "E1"), "E1", "B1")) == read_pattern("r.k..")
