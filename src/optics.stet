// Wavelengths and optical densities.
import json { Json }

pub type Nanometers = Decimal(1) where 1 <= it <= 1_000_000
pub type OpticalDensity = Decimal(2) where 0 < it <= 20

// An optical density over a range of wavelengths, which includes both ends. For a beam it's the
// protection that's required, and for goggles or a curtain it's the protection that's given.
pub data Band { from_nm: Nanometers, to_nm: Nanometers, od: OpticalDensity }
  where from_nm <= to_nm, "from_nm can't be above to_nm"

pub Band is Json

pub type Rating = List<Band> where it.size <= 32, "can have up to 32 bands"
