# Reviews
The owner has since decided all nine of the cases below. README.md and NOTES.md have today's rules.

## 2027-01-07, after plain exponents (0558475)
**No bug was found.** I called the package from a separate program, and tried:
- 400,000 generated labels against a new model, on 400 random tables with awkward symbols such as `m2`, `s-1`, `m+` and `10`. Each product, each list of colliding symbols, and which labels are refused all agreed. The readings of each unclear slash were valid labels.
- 100,000 pairs of labels under 400 random sets of definitions, with prefixes and chained offsets. The 25,000 that convert gave the model's exact value and float, and the rest were rightly refused for their base units.
- 20,000 floats at ties, among the subnormals and at the edge of infinity. Each was the nearest.
- By hand: exponents at the 64-bit limit, numbers at the size limit, odd cells, look-alike and invisible characters, README's two examples and the demo.
- Labels of a million symbols, digits, slashes or parentheses, and the longest cells. None took half a second.

### For the owner to decide
Each of these follows the rules in README.md or NOTES.md, but could hurt a user. The first four give an answer with no warning.
1. **A prefix on a listed unit that ends in a digit can become a power of another unit.** Say that `CO` accepts `k`, and `CO2` is listed but doesn't. Then `kCO2` is `10⁶ CO²`, where before plain exponents it was unknown. `collisions` lists `CO2`, but not `kCO2`. Should it be refused? That would also refuse `km2` beside an `m2` that accepts no prefix, which today is rightly km².
2. **A listed `m2` takes its prefix unsquared.** If `m2` is defined as 1 `m²` and accepts the prefix `m`, and the unit `m` doesn't, then 1 `mm2` converts to 1/1000 `m²`, and not to a millionth. `collisions` doesn't list `mm2`. This is the silent side of the open question in NOTES.md. Should README warn against giving prefixes to such a unit?
3. **A formula that isn't listed is read as a power.** With the newton, `kg N2` is `10³ N²·g`. With `NO` and `Fe` as units, `NO2` is `NO²` and `Fe+3` is `Fe³`. The ticket asks for this, but a caller with chemical labels can't turn it off, except by listing each formula.
4. **An offset depends on whether the other units cancel by name.** 10 `°C d/d` converts to 283.15 `K`, but the equal 240 `°C h/d` converts to 10 `K`. Likewise 100 `°C cm/m` is 274.15 `K`, and 100 `°C %` is 1 `K`. Should the offset count only where the unit is written alone?
5. **`mg/kg/d` is refused,** though it's common in clinical data. The refusal gives both readings.

The other gaps that README.md and NOTES.md name behaved as they say. Those are a temperature difference under `apply`, `mg/kg` to `mL/L`, and the refusals at the limits of size.

## 2027-01-07, a second look at the same code (18b6396)
**No bug was found.** I added the package to new projects with `stet add`, and tried what the last review didn't:
- A real table of 72 SI, US and binary units with 58 definitions, on known answers such as `psi` to `kPa` and `Btu/(h ft2 °F)` to `W m-2 K-1`, and on about 100 labels as people write them. In 50 shuffles of the table and the definitions, every pair of units gave the same answer.
- 18,000 conversions of long numbers, against Python's fractions. They had large common factors, edge values in their 64-bit words, and sizes up to the limit. All were exact and in lowest terms, with the nearest float, or were rightly refused.
- 30,000 factors with mixed bases up to 2³² - 1, with `max_bits` at and around their size. Each fraction, float and text was right.
- 30,000 sets of definitions, many with several cycles. The unit that's named was always on a cycle, though it isn't always the first such unit in the list.
- Messages with control characters, quotes and long symbols, 2,000 tasks sharing one converter, and `Number` as a key.
- A caller's `stet release` and `stet prove deps`, which pass. A JavaScript build agreed with the native one on 5,000 calls.
- Time: a million cells, each with its own conversion, took 5 s, and a chain of 100,000 definitions under 1 s. A label of 100,000 different units in reverse order took 6 s, which is the growth that README.md warns of.

### For the owner to decide
Each of these follows the written rules, but gives a wrong answer with no warning. The last review's five cases are still open.
1. **A whole column heading is read as a product, if its quantity's letter is also a unit.** With the tesla in the table, `T (°F)` to `T (°C)` turns 212 into 1060/9, about 117.8, and not 100. `T (°C)` to `T (K)` leaves 20 as 20. The `T` is on both sides, so the base units agree, but the temperature is no longer alone and loses its offset. With the volt, `V/mL` to `V/L` turns 1000 into a million, and not 1. Should README.md say that taking the quantity's name off a heading is the importer's job?
2. **A superscript zero that's typed for a degree sign deletes the unit before it.** `kJ/(kg⁰K)` is `10³ J·K⁻¹`, so converting it to `J/(g⁰K)` turns 4.186 into 4186, where the writer meant it to stay 4.186. With the coulomb, `W/(m²⁰C)` has m⁻²⁰. Should a symbol that touches a superscript ending in `⁰` be refused?
3. **A cell with one slash is always a fraction.** `apply` reads the blood pressure `120/80` as 1.5, and the date `12/2020` as 3/505. The ticket on conversions asks for fractions in cells, but an importer can't turn them off.
4. **`ms-1` is per millisecond,** though it's a common way to write `m s-1`. Before plain exponents it was unknown. Converting it to `km/h` is refused for its base units, but a caller that only parses gets `10³ s⁻¹`.
