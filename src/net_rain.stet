// Turns gauge rain into net rain, and finds the loss that leaves a given depth of it.
import ./fractions { Fraction }

// What a loss is: a depth off every hour, a depth off the first rain, or a share of every hour.
pub type LossMethod = constant | initial | proportional

pub fn LossMethod.allows(self, loss: Fraction) -> Bool {
  loss.sign() >= 0 and (self is not :proportional or loss.compare(Fraction.whole(1)) <= 0)
}

// The depths are in lowest terms, since their denominators set the size of every number in the fit.
pub fn net_rain(rain: [Fraction], method: LossMethod, loss: Fraction) -> List<Fraction> {
  require method.allows(loss)

  var net = List<Fraction>(), fallen = Fraction.whole(0)
  for depth in rain {
    lost = match method {
      :constant => loss
      :initial => loss.beyond(fallen)
      :proportional => depth.multiplied_by(loss)
    }

    net.push(depth.beyond(lost).reduced())
    fallen = fallen.plus(depth).reduced()
  }

  net
}
