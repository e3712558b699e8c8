// What the commands print.
import ./audio { Rate, Samples }

// Rounds down to the millisecond.
pub fn seconds(samples: Samples, rate: Rate) -> Text {
  "{samples / rate}.{(samples % rate * 1000 / rate).zero_pad(3)}"
}

expect seconds(0, 8000) == "0.000" and seconds(88_199, 44_100) == "1.999"

pub fn starts(positions: [Samples], rate: Rate) -> Text {
  var text = "sample\tseconds\n"
  for position in positions { text.add("{position}\t{seconds(position, rate)}\n") }
  text
}
