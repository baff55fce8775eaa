// Walks down the pipe, and shares no arithmetic with the page.
import ./line { Km, Line }
import ./question { Question }
import ./range { Range }
import ./samples { rating_of }

pub fn walked_pressure(line: Line, km: Km, is_flowing: Bool) -> Int {
  var pressure: Int = line.inlet_pressure, height = line.inlet_height
  for leg in line.legs[..km] {
    pressure += (height - leg.height) * line.liquid.weight + leg.pump
    if is_flowing { pressure -= line.duty.drag * leg.bore.drag }
    height = leg.height
  }

  pressure
}

// The least and greatest inlet pressures that keep the limits with these flows.
pub fn walked_range(question: Question, flows: [Bool]) -> Range {
  line = question.line.with_inlet(0)
  gains = flows
    .flat_map(is_flowing => List.filled_by(13, km => walked_pressure(line, km, is_flowing)))
    .sorted()
  Range { least: 300 - gains[0], greatest: rating_of(question) - gains[gains.size - 1] }
}
