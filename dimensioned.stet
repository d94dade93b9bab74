// Vectors and matrices whose entries have different physical dimensions.

pub module

import ./src/dimension
import ./src/entries
import ./src/errors
import ./src/exponent
import ./src/matrix
import ./src/quantity
import ./src/vector

pub type Exponent = exponent.Exponent
pub type Base = dimension.Base
pub type Dimension = dimension.Dimension
pub type Quantity = quantity.Quantity
pub type Unlike = quantity.Unlike
pub type Vector = vector.Vector
pub type Matrix = matrix.Matrix
pub type Noise = matrix.Noise
pub type Fit = matrix.Fit
pub type Shape = errors.Shape
pub type TableError = errors.TableError
pub type RowCount = errors.RowCount
pub type RowSize = errors.RowSize
pub type Position = errors.Position
pub type MatrixError = errors.MatrixError
pub type JoinError = errors.JoinError
pub type EstimateError = errors.EstimateError
pub type Entry = entries.Entry
pub type Conflict = errors.Conflict
pub type LoopEntry = errors.LoopEntry
