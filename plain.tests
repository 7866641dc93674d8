test find_stem {
  "m12"   => "m"
  "Ω−1"   => "Ω"
  "CO2+2" => "CO2"
  "m+-2"  => "m+"
  "m-+2"  => "m-"
  "m2s"   => none
  "m-"    => none
  "-10"   => none
}
