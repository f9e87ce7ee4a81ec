// How far the signups on one road carry the line. `signed` is always the distance of each farm that
// has signed up, in any order.
import ./units { Distance, Miles, Rate }

// A rate and a distance are both counted in hundredths, so their product is in ten-thousandths.
const one_signup = 10_000

// The cooperative's rule: the signups up to a point meet the rate over the whole distance to it.
pub spec fn meets_rate(signed: [Distance], rate: Rate, point: Miles) -> Bool {
  signed.count(miles => miles <= point) * 100 * 100 >= rate.units * point.units
}

// The reach is the farthest signed farm that meets the rate, or mile 0 if none does.
pub spec fn is_the_reach(signed: [Distance], rate: Rate, point: Miles) -> Bool {
  (point == 0 or any miles in signed { miles == point })
    and meets_rate(signed, rate, point)
    and every miles in signed { miles <= point or not meets_rate(signed, rate, miles) }
}

// The fewest signups that justify this much cable.
pub fn signups_needed(rate: Rate, length: Miles) -> Int {
  claim (result - 1) * 100 * 100 < rate.units * length.units <= result * 100 * 100

  (rate.units * length.units).ceil_div(one_signup)
}

// Returns the distance of the farthest signed farm that meets the rate, or 0 if none does.
pub fn farthest(signed: [Distance], rate: Rate) -> Miles {
  claim result == 0 or any miles in signed { miles == result }
  claim meets_rate(signed, rate, result)
  claim every miles in signed { miles <= result or not meets_rate(signed, rate, miles) }

  // The cooperative never lays more cable than all of the road's signups could justify.
  claim rate.units * result.units <= signed.size * 100 * 100

  // A farm that falls short doesn't end the search, since a cluster farther out may make up for it.
  outward = signed.sorted()
  var found: Miles = 0
  for nearer, miles in outward {
    invariant every i in 0..nearer {
      outward[i] <= found or (i + 1) * one_signup < rate.units * outward[i].units
    }

    proof counted_come_first(outward, miles)

    if nearer + 1 >= signups_needed(rate, miles) { found = miles }
  }

  prove every miles in outward { miles <= found or not meets_rate(outward, rate, miles) } by {
    // Of the farms at one distance, it's the last whose position counts them all.
    counted_come_first(outward, miles)
    prove outward[outward.count(other => other <= miles) - 1] == miles
  }

  found
}

// In order of distance, the farms up to a point are the first ones, so a position gives their
// count.
pub proof fn counted_come_first(outward: [Distance], point: Miles) {
  require every i in 0..outward.size {
    every j in i..outward.size { outward[i] <= outward[j] }
  }

  claim every i, miles in outward {
    (miles <= point) == (i < outward.count(other => other <= point))
  }

  if outward.size > 0 { counted_come_first(outward[..outward.size - 1], point) }
}
