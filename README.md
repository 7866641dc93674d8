# unitsym

A Stet package that reads compound unit text, such as `kg·m/s²`, into symbols and exponents.
