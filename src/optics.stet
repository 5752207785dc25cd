// Wavelengths and optical densities.
import json { Json }

pub type Nanometers = Decimal(1) where 1 <= it <= 1_000_000
pub type OpticalDensity = Decimal(2) where 0 < it <= 20

// An optical density over a range of wavelengths, which includes both ends. For a beam it's the
// protection that's required, and for goggles or a curtain it's the protection that's given.
pub data Band { from_nm: Nanometers, to_nm: Nanometers, od: OpticalDensity }
  where from_nm <= to_nm, "from_nm can't be above to_nm"

pub Band is Json

pub type Rating = List<Band> where it.size <= 32, "can have up to 32 bands"

// At every wavelength of the beam, one of the bands has at least the beam's optical density.
pub spec fn meets(rating: [Band], beam: Band) -> Bool {
  every wavelength in beam.from_nm.units..=beam.to_nm.units {
    any band in rating {
      band.from_nm.units <= wavelength <= band.to_nm.units and band.od >= beam.od
    }
  }
}

// A tunable beam may take several bands to cover, so this sweeps up from its shortest wavelength.
pub fn covers(rating: [Band], beam: Band) -> Bool {
  claim result == meets(rating, beam)

  var next = beam.from_nm.units
  while next <= beam.to_nm.units {
    band = rating.first_where(each_band => {
      each_band.from_nm.units <= next <= each_band.to_nm.units and each_band.od >= beam.od
    }) else return false

    next = band.to_nm.units + 1
  }

  true
}

// Returns the highest density at each of the bands' wavelengths, as steps that don't overlap, from
// the shortest wavelength up.
pub fn envelope(bands: [Band]) -> List<Band> {
  var steps = List<Band>(), next = 0
  loop {
    rest = bands.filter(band => next <= band.to_nm.units)
    top = rest.min_by(band => (max(band.from_nm.units, next), -band.od.units)) else return steps

    // It's the highest until it ends, or a higher one begins.
    from = max(top.from_nm.units, next)
    var to = top.to_nm.units
    for band in rest {
      if band.od > top.od { to = min(to, band.from_nm.units - 1) }
    }

    steps.push(Band { from_nm: Nanometers.units(from), to_nm: Nanometers.units(to), od: top.od })
    next = to + 1
  }
}

// The number of wavelengths in the band, in steps of 0.1 nm.
pub fn Band.width(self) -> Int { @to_nm.units - @from_nm.units + 1 }
