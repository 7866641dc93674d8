# Reviews

## 2027-01-07, after plain exponents (0558475)
**No bug was found.** I called the package from a separate program, and tried:
- 400,000 generated labels against a new model, on 400 random tables with awkward symbols such as `m2`, `s-1`, `m+` and `10`. Each product, each list of colliding symbols, and which labels are refused all agreed. The readings of each unclear slash were valid labels.
- 100,000 pairs of labels under 400 random sets of definitions, with prefixes and chained offsets. The 25,000 that convert gave the model's exact value and float, and the rest were rightly refused for their base units.
- 20,000 floats at ties, among the subnormals and at the edge of infinity. Each was the nearest.
- By hand: exponents at the 64-bit limit, numbers at the size limit, odd cells, look-alike and invisible characters, README's two examples and the demo.
- Labels of a million symbols, digits, slashes or parentheses, and the longest cells. None took half a second.

### For the owner to decide
Each of these follows the rules in README.md or NOTES.md, but could hurt a user. The first four give an answer with no warning.
1. **A prefix on a listed unit that ends in a digit can become a power of another unit.** Say that `CO` accepts `k`, and `CO2` is listed but doesn't. Then `kCO2` is `10⁶ CO²`, where before plain exponents it was unknown. `collisions` lists `CO2`, but not `kCO2`. Should it be refused? That would also refuse `km2` beside an `m2` that accepts no prefix, which today is rightly km².
2. **A listed `m2` takes its prefix unsquared.** If `m2` is defined as 1 `m²` and accepts the prefix `m`, and the unit `m` doesn't, then 1 `mm2` converts to 1/1000 `m²`, and not to a millionth. `collisions` doesn't list `mm2`. This is the silent side of the open question in NOTES.md. Should README warn against giving prefixes to such a unit?
3. **A formula that isn't listed is read as a power.** With the newton, `kg N2` is `10³ N²·g`. With `NO` and `Fe` as units, `NO2` is `NO²` and `Fe+3` is `Fe³`. The ticket asks for this, but a caller with chemical labels can't turn it off, except by listing each formula.
4. **An offset depends on whether the other units cancel by name.** 10 `°C d/d` converts to 283.15 `K`, but the equal 240 `°C h/d` converts to 10 `K`. Likewise 100 `°C cm/m` is 274.15 `K`, and 100 `°C %` is 1 `K`. Should the offset count only where the unit is written alone?
5. **`mg/kg/d` is refused,** though it's common in clinical data. The refusal gives both readings.

The other gaps that README.md and NOTES.md name behaved as they say. Those are a temperature difference under `apply`, `mg/kg` to `mL/L`, and the refusals at the limits of size.
