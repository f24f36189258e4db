// Working out a portion's figure, and finding the portions that rest on a measure.
part of state

// What was entered for a flow or a stock, or what a portion comes to.
pub fn State.figure(self, chain: Chain, site: Str, shift: Shift) -> Amount? {
  claim result == @figure_spec(chain.base, chain.portions, site, shift)

  var figure = @value(Slot { measure: chain.base, site, shift })
  for at, portion in reverse chain.portions {
    invariant figure == @figure_spec(chain.base, chain.portions[at..], site, shift)

    figure = portion.figure(figure, @value(Slot { measure: portion.by, site, shift }))
  }

  figure
}

fn State.figure_of(self, name: Str, site: Str, shift: Shift) -> Amount? {
  claim result == @figure_of_spec(name, site, shift)

  @figure(trace_chain(name, part => @measures.get(part)), site, shift)
}

// This measure, and the portions that are worked from it at any depth.
fn State.resting_on(self, source: Str) -> List<Text> {
  claim every name: Text { result.has(name) == @rests_on(name, source) }

  var found: List<Text> = [source], deepest: List<Text> = [source]
  for _ in 0..max_portions {
    deepest = @portions_from(deepest)
    found.extend(deepest)
  }

  found
}

fn State.portions_from(self, sources: [Text]) -> List<Text> {
  claim every name: Text {
    result.has(name) == any source in sources { @is_taken_from(name, source) }
  }

  sources.flat_map(source => @portions_taken_from(source))
}

fn State.portions_taken_from(self, source: Text) -> List<Text> {
  claim every name: Text { result.has(name) == @is_taken_from(name, source) }

  ratios = @measures.all_with_key(it => it.weighted_part, source).keys()
  prove every ratio: Text {
    ratios.has(ratio)
      == (@measures.row(ratio) is some(:weighted(it)) and (ratio == source or it.weight == source))
  }

  ratios.flat_map(ratio => @portions_by(ratio))
}

fn State.portions_by(self, ratio: Text) -> List<Text> {
  claim every name: Text {
    result.has(name) == (@measures.row(name) is some(:portion(it)) and it.by == ratio)
  }

  @measures.all_with_key(it => it.portion_by, ratio).keys()
}
