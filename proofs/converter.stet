// Why a conversion leaves a value's amount of base units as it was.

part of converter

internal spec fn Gauge.is_valid(self) -> Bool {
  @prefixes.is_positive() and @size.is_positive() and @offset.bottom > 0
}

// What 1 more of the label adds to the amount.
spec fn Gauge.step(self) -> Ratio { @prefixes.times(@size) }

// The amount at which the label has 0.
spec fn Gauge.zero(self) -> Ratio { @offset.times(@size) }

// Whether a step, and 0, each come to the same amount before and after the conversion.
internal spec fn Conversion.links(self, from: Gauge, to: Gauge) -> Bool {
  @scale.value().times(to.step()).equals(from.step())
    and to.amount(@offset.value()).equals(from.zero())
}

proof fn scale_is_right(from: Ratio, to: Ratio, prefixes: Ratio, unit_ratio: Ratio, scale: Ratio) {
  require to.is_positive(), prefixes.bottom > 0, unit_ratio.bottom > 0
  require prefixes.times(to).equals(from), scale.equals(prefixes.times(unit_ratio))
  claim scale.times(to).equals(from.times(unit_ratio))
}

proof fn offset_is_right(
  exact: Ratio,
  source_zero: Ratio,
  target_zero: Ratio,
  gap: Ratio,
  unprefixed: Ratio,
) {
  require source_zero.bottom > 0, target_zero.bottom > 0, gap.bottom > 0
  require source_zero.equals(exact),
    gap.equals(source_zero.minus(target_zero)),
    unprefixed.equals(gap)
  claim unprefixed.plus(target_zero).equals(exact)
}

// The scale and the offset were worked out in the target's units, and hold in base units too.
proof fn gauges_are_linked(from: Gauge, to: Gauge, unit_ratio: Ratio, scale: Ratio, offset: Ratio) {
  spec unprefixed_scale = scale.times(to.prefixes)
  spec unprefixed_zero = offset.times(to.prefixes).plus(to.offset)

  require from.is_valid(), to.is_valid(), unit_ratio.bottom > 0
  require unit_ratio.times(to.size).equals(from.size)
  require unprefixed_scale.equals(from.prefixes.times(unit_ratio))
  require unprefixed_zero.equals(from.offset.times(unit_ratio))

  claim scale.times(to.step()).equals(from.step()), to.amount(offset).equals(from.zero())

  same_quotient(unprefixed_scale, from.prefixes.times(unit_ratio), from.step(), to.size)
  same_quotient(unprefixed_zero, from.offset.times(unit_ratio), from.zero(), to.size)
}

proof fn division_is_undone(quotient: Ratio, number: Ratio, divisor: Ratio, same: Ratio) {
  require number.bottom > 0, divisor.is_positive(), same.is_positive(), divisor.equals(same)
  require quotient.equals(number.over(divisor))
  claim quotient.times(same).equals(number)
}

internal proof fn keeps_amount(
  conversion: Conversion,
  from: Gauge,
  to: Gauge,
  before: Ratio,
  after: Ratio,
) {
  spec scale = conversion.scale.value()
  spec offset = conversion.offset.value()

  require from.is_valid(), to.is_valid(), conversion.links(from, to), before.bottom > 0
  require after.equals(before.times(scale).plus(offset))

  claim are_same_amount(from, before, to, after), are_same_amount(to, after, from, before)

  parts_keep_amount(scale, offset, from, to, before, after)
}

proof fn parts_keep_amount(
  scale: Ratio,
  offset: Ratio,
  from: Gauge,
  to: Gauge,
  before: Ratio,
  after: Ratio,
) {
  require from.is_valid(), to.is_valid(), before.bottom > 0, scale.bottom > 0, offset.bottom > 0
  require scale.times(to.step()).equals(from.step()), to.amount(offset).equals(from.zero())
  require after.equals(before.times(scale).plus(offset))
  claim to.amount(after).equals(from.amount(before))

  exact = to.amount(before.times(scale).plus(offset))
  in_target = before.times(scale.times(to.step())).plus(to.amount(offset))
  in_source = before.times(from.step()).plus(from.zero())
  amount_settles_value(to, after, before.times(scale).plus(offset))
  amount_of_sum(to, before.times(scale), offset)
  prove before.times(scale).times(to.step()) == before.times(scale.times(to.step()))
  equals_is_transitive(to.amount(after), exact, in_target)
  equals_is_transitive(to.amount(after), in_target, in_source)
  amount_from_zero(from, before)
  equals_is_transitive(to.amount(after), in_source, from.amount(before))
}

proof fn amount_from_zero(gauge: Gauge, value: Ratio) {
  claim value.times(gauge.step()).plus(gauge.zero()).equals(gauge.amount(value))

  parts = value.times(gauge.step()).plus(gauge.zero())
  prove parts.top == gauge.amount(value).top * gauge.size.bottom
}

proof fn amount_of_sum(gauge: Gauge, a: Ratio, b: Ratio) {
  claim gauge.amount(a.plus(b)).equals(a.times(gauge.step()).plus(gauge.amount(b)))

  sum = gauge.amount(a.plus(b))
  parts = a.times(gauge.step()).plus(gauge.amount(b))
  prove parts.top == sum.top * gauge.step().bottom
  prove parts.bottom == sum.bottom * gauge.step().bottom
}

proof fn amount_settles_value(gauge: Gauge, a: Ratio, b: Ratio) {
  require gauge.is_valid()
  claim gauge.amount(a).equals(gauge.amount(b)) == a.equals(b)

  plus_keeps_equals(a.times(gauge.prefixes), b.times(gauge.prefixes), gauge.offset)
  times_keeps_equals(
    a.times(gauge.prefixes).plus(gauge.offset),
    b.times(gauge.prefixes).plus(gauge.offset),
    gauge.size,
  )
}

// Whether a value under one label is as much as a value under another.
internal spec fn are_same_amount(one: Gauge, a: Ratio, other: Gauge, b: Ratio) -> Bool {
  opaque

  one.amount(a).equals(other.amount(b))
}

internal proof fn same_amount_is_transitive(
  first: Gauge,
  a: Ratio,
  second: Gauge,
  b: Ratio,
  third: Gauge,
  c: Ratio,
) {
  require are_same_amount(first, a, second, b), are_same_amount(second, b, third, c)
  require second.is_valid(), b.bottom > 0
  claim are_same_amount(first, a, third, c)
}

internal proof fn same_amount_is_same_value(gauge: Gauge, a: Ratio, b: Ratio) {
  require gauge.is_valid(), are_same_amount(gauge, a, gauge, b)
  claim b.equals(a)

  amount_settles_value(gauge, a, b)
}
