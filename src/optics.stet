// Wavelengths and optical densities. `meets` says when a rating is enough for a beam, and three
// functions work that out:
// - `covers` takes any rating and one beam. Use it unless one of the others fits.
// - `covers_all` is quicker for one rating and many beams, such as a pair and all that reaches a
//   bench. It's right for any beams, and quickest if they're an `envelope`.
// - `envelope_covers` is quicker if one rating is asked about many beams separately, as in ranking
//   pairs. The rating has to be made into an `envelope` first.
import json { Json }

pub type Nanometers = Decimal(1) where 1 <= it <= 1_000_000
pub type OpticalDensity = Decimal(2) where 0 < it <= 20

// An optical density over a range of wavelengths, which includes both ends. For a beam it's the
// protection that's required, and for goggles or a curtain it's the protection that's given.
pub data Band { from_nm: Nanometers, to_nm: Nanometers, od: OpticalDensity }
  where from_nm <= to_nm, "from_nm can't be above to_nm"

pub Band is Json

pub type Rating = List<Band> where it.size <= 32, "can have up to 32 bands"

// At every wavelength of the beam, one of the bands has at least the beam's optical density.
pub spec fn meets(rating: [Band], beam: Band) -> Bool {
  every wavelength in beam.from_nm.units..=beam.to_nm.units {
    any band in rating {
      band.from_nm.units <= wavelength <= band.to_nm.units and band.od >= beam.od
    }
  }
}

// A tunable beam may take several bands to cover, so this sweeps up from its shortest wavelength.
pub fn covers(rating: [Band], beam: Band) -> Bool {
  claim result == meets(rating, beam)

  var next = beam.from_nm.units
  while next <= beam.to_nm.units {
    band = rating.first_where(each_band => {
      each_band.from_nm.units <= next <= each_band.to_nm.units and each_band.od >= beam.od
    }) else return false

    next = band.to_nm.units + 1
  }

  true
}

pub spec fn meets_all(rating: [Band], beams: [Band]) -> Bool {
  every beam in beams { meets(rating, beam) }
}

// In an envelope, one band often covers many steps in a row, so the last one that did is tried
// first.
pub fn covers_all(rating: [Band], beams: [Band]) -> Bool {
  claim result == meets_all(rating, beams)

  var latest: Band? = none
  for beam in beams {
    invariant if latest is some(band) { rating.has(band) }

    if latest is some(band) and band.includes(beam) { continue }
    latest = rating.first_where(band => band.includes(beam))
    if latest is none and not covers(rating, beam) { return false }
  }

  true
}

fn Band.includes(self, other: Band) -> Bool {
  @from_nm <= other.from_nm and other.to_nm <= @to_nm and @od >= other.od
}

// Returns the highest density at each of the bands' wavelengths, as steps that don't overlap, from
// the shortest wavelength up.
pub fn envelope(take bands: List<Band>) -> List<Band> {
  claim every rating: Rating { meets_all(rating, result) == meets_all(rating, bands) }
  claim result.is_empty() == bands.is_empty()
  claim are_in_order(result)

  if bands.size <= 1 { return bands }
  var steps = List<Band>(), rest = copy bands, next = 0
  loop {
    invariant every band: Band {
      rest.has(band) == (bands.has(band) and next <= band.to_nm.units)
    }

    invariant every step in steps {
      any band in bands { band.includes(step) }
    }

    invariant every band in bands {
      every wavelength in band.from_nm.units..=band.to_nm.units {
        if wavelength < next {
          any step in steps {
            step.from_nm.units <= wavelength <= step.to_nm.units and step.od >= band.od
          }
        }
      }
    }

    top = rest.min_by(band => (max(band.from_nm.units, next), -band.od.units)) else return steps

    // It's the highest until it ends, or a higher one begins.
    from = max(top.from_nm.units, next)
    var to = top.to_nm.units
    for at, band in rest {
      invariant every higher in rest[..at] {
        if higher.od > top.od { to < higher.from_nm.units }
      }

      if band.od > top.od { to = min(to, band.from_nm.units - 1) }
    }

    steps.push(Band { from_nm: Nanometers.units(from), to_nm: Nanometers.units(to), od: top.od })
    next = to + 1
    rest.retain(band => next <= band.to_nm.units)
  }
}

pub spec fn are_in_order(steps: [Band]) -> Bool {
  every i in 0..steps.size {
    every j in 0..i { steps[j].to_nm < steps[i].from_nm }
  }
}

// The steps are in order, so this goes through them once, where `covers` may start again for each.
pub fn envelope_covers(steps: [Band], beam: Band) -> Bool {
  proved require are_in_order(steps)
  claim result == meets(steps, beam)

  var next = beam.from_nm.units
  for step in steps {
    if step.to_nm.units < next { continue }
    if next < step.from_nm.units or step.od < beam.od { return false }
    if beam.to_nm <= step.to_nm { return true }
    next = step.to_nm.units + 1
  }

  false
}

// The number of wavelengths in the band, in steps of 0.1 nm.
pub fn Band.width(self) -> Int { @to_nm.units - @from_nm.units + 1 }
