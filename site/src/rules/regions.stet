// The map of the voice, on which each kind of burst has a rectangle of air and pressure.
import ./lungs {
  Air, Kind, Pressure, belly_air, blast_pressure, chuckle_air, giggle_pressure, kind_for,
  snort_pressure, wheeze_air,
}

// Each span includes its first number, and stops short of its second.
pub data Region { air: (Int, Int), pressure: (Int, Int) }

pub const air_end = lungs.full_air + 1
pub const pressure_end = lungs.full_pressure + 1

pub table region_of(kind: Kind) -> Region {
  :belly   => Region { air: (belly_air, air_end), pressure: (0, giggle_pressure) }
  :chuckle => Region { air: (chuckle_air, belly_air), pressure: (0, giggle_pressure) }
  :giggle  => Region { air: (chuckle_air, air_end), pressure: (giggle_pressure, snort_pressure) }
  :snort   => Region { air: (chuckle_air, air_end), pressure: (snort_pressure, blast_pressure) }
  :blast   => Region { air: (chuckle_air, air_end), pressure: (blast_pressure, pressure_end) }
  :wheeze  => Region { air: (wheeze_air, chuckle_air), pressure: (0, pressure_end) }
  :gasp    => Region { air: (0, wheeze_air), pressure: (0, pressure_end) }
}

// Every point of the map is in just one region, which is that of the burst that would come out.
pub proof fn map_tells_the_truth(kind: Kind, air: Air, pressure: Pressure) {
  spec region = region_of(kind)
  claim (region.air.0 <= air < region.air.1 and region.pressure.0 <= pressure < region.pressure.1)
    == (kind_for(air, pressure) == kind)
}
