# dimensioned

Vectors and matrices whose entries have different physical dimensions.
