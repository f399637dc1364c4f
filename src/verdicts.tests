// Judges a sample as the program does, from a rehearsal of its fit.
import ./coats { Coats, separate }
import ./forecast
import ./plain_coats
import ./sample { Sample }
import ./units { Nanometers }

// Every verdict is compared with the plain version's too.
pub fn verdict(widths: [Nanometers]) -> Coats {
  prepared = Sample.new(widths)
  found = separate(prepared, forecast.forecast_all([prepared])[0])
  match plain_coats.separate(widths) {
    :split(both) =>
      expect found is :split(split) and [split.undercoat(), split.outer_coat()] == both
    :no_split(reason) => expect found == :no_split(reason)
  }

  found
}
