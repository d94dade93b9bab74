expect [one, kilogram, meter, second, ampere, kelvin, mole, candela, radian].map(unit => "{unit}")
  == ["1", "kg", "m", "s", "A", "K", "mol", "cd", "rad"]

expect "{hertz}" == "1/s"
expect "{newton}" == "kg m/s^2"
expect "{pascal}" == "kg/(m s^2)"
expect "{joule}" == "kg m^2/s^2"
expect "{watt}" == "kg m^2/s^3"
expect "{coulomb}" == "s A"
expect "{volt}" == "kg m^2/(s^3 A)"
expect "{ohm}" == "kg m^2/(s^3 A^2)"
