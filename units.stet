// Common dimensions, named for their SI units.

pub module

import ./dimensioned { Dimension }

pub const one: Dimension = Dimension.one()

pub const kilogram: Dimension = Dimension.of(:mass)
pub const meter: Dimension = Dimension.of(:length)
pub const second: Dimension = Dimension.of(:time)
pub const ampere: Dimension = Dimension.of(:current)
pub const kelvin: Dimension = Dimension.of(:temperature)
pub const mole: Dimension = Dimension.of(:amount)
pub const candela: Dimension = Dimension.of(:luminosity)
pub const radian: Dimension = Dimension.of(:angle)

pub const hertz: Dimension = second.inverse()
pub const newton: Dimension = kilogram.times(meter).per(second.power(2))
pub const pascal: Dimension = newton.per(meter.power(2))
pub const joule: Dimension = newton.times(meter)
pub const watt: Dimension = joule.per(second)
pub const coulomb: Dimension = ampere.times(second)
pub const volt: Dimension = watt.per(ampere)
pub const ohm: Dimension = volt.per(ampere)
