// The small facts that tie each kind of stage to `convert`.

part of conversion

spec fn has_routes(from: Format, to: Format) -> Bool {
  (colors_of(from), colors_of(to)) is (:rgb(_), :rgb(_))
    | (:gray(_), :rgb(_))
    | (:gray(_), :gray(_))
}

pub proof fn words_are_values(bytes: u32) {
  claim word.value_in(bytes) == bytes and word.stored(bytes) == bytes
}

pub proof fn stored_is_read(packing: Packing, value: u32) {
  claim packing.value_in(value) <= largest_value(packing.depth) by bits
  claim value > largest_value(packing.depth)
    or packing.value_in(packing.stored(value)) == value by bits
}

proof fn stored_rightly(stages: [Stage], from: Format, to: Format, dithers: Bool) {
  spec (input, output) = (packing_of(from), packing_of(to))

  require from != to
  require every bytes: u32, threshold: Threshold {
    if input.value_in(bytes) <= largest_value(from.depth) {
      value_after(stages, bytes, threshold)
        == output.stored(value_by_rule(input.value_in(bytes), from, to, dithers, threshold))
    }
  }

  claim convert_rightly(stages, from, to, dithers)

  prove every value: u32, threshold: Threshold {
    output.value_in(output.stored(value_by_rule(value, from, to, dithers, threshold)))
      == value_by_rule(value, from, to, dithers, threshold)
  } by {
    value_fits(value, from, to)
    dither_fits(value, from, to, threshold)
    stored_is_read(output, value_by_rule(value, from, to, dithers, threshold))
  }
}

proof fn undithered_stages_do(stages: [Stage], from: Format, to: Format) {
  claim if not can_dither(from, to) and convert_rightly(stages, from, to, dithers: false) {
    convert_rightly(stages, from, to, dithers: true)
  }

  prove every value: u32, threshold: Threshold {
    can_dither(from, to) or dither(value, from, to, threshold) == convert(value, from, to)
  } by {
    dithers_nothing(value, from, to, threshold)
  }
}

proof fn stages_join(first: [Stage], rest: [Stage], bytes: u32, threshold: Threshold) {
  decreases rest.size
  claim value_after(first + rest, bytes, threshold)
    == value_after(rest, value_after(first, bytes, threshold), threshold)

  if rest.size > 0 { stages_join(first, rest[..rest.size - 1], bytes, threshold) }
}

proof fn value_is_same(depth: Depth, value: u32) {
  spec all = Channel { shift: 0, width: depth }

  require value <= largest_value(depth)

  claim same_value(depth).value(value) == value

  prove all.place(all.level(value)) == value by bits
}

pub proof fn still_rightly(
  before: [Stage],
  after: [Stage],
  from: Format,
  to: Format,
  dithers: Bool,
) {
  spec output = packing_of(to)

  require convert_rightly(before, from, to, dithers), give_the_same(before, after, output.depth)

  claim convert_rightly(after, from, to, dithers)

  prove every bytes: u32, threshold: Threshold {
    output.value_in(value_after(after, bytes, threshold))
      == output.value_in(value_after(before, bytes, threshold))
  } by {
    high_bytes_are_ignored(
      output,
      value_after(after, bytes, threshold),
      value_after(before, bytes, threshold),
    )
  }
}

proof fn high_bytes_are_ignored(packing: Packing, a: u32, b: u32) {
  require a & largest_value(packing.depth) == b & largest_value(packing.depth)
  claim packing.value_in(a) == packing.value_in(b) by bits
}
